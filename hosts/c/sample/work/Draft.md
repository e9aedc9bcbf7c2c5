A first try at the [[Roadmap]].
