---
aliases: [Roadmap]
---
# Plan

## Goals
Finish the [[work/Draft]], and see to the [[Garden]].
