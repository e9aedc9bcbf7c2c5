// Builds notes in which it's known which words are mentions: `PLAN` is one, and `plan` is inside a
// link, an address or code.

import random
import ./helpers { index_with }
import ./samples { pick }

const label_parts = ["plan", "a", "`plan`", "`]`", "[plan]", "(plan)", "\\]", "![plan](plan.png)"]
const address_parts = ["plan", "/", "_(plan)_", "?a[]=", "\\)", ".md", "https://", "#"]
const prose = ["PLAN", "[PLAN]", "(PLAN)", "[a] (PLAN)", "\\[PLAN](a)", "`[` PLAN](a)", "[[plan]]"]

fn some_of(edit rng: random.Rng, parts: [Str], between: Str) -> Text {
  List.filled_by(1 + rng.below(3), _ => pick(edit rng, parts)).join(between)
}

fn any_piece(edit rng: random.Rng) -> Text {
  match rng.below(3) {
    0 => pick(edit rng, prose)
    1 => {
      label = some_of(edit rng, label_parts, pick(edit rng, [" ", "\n"]))
      title = pick(edit rng, ["", ` "a plan"`])
      "[a {label} a]({some_of(edit rng, address_parts, "")}{title})"
    }
    else => {
      start = pick(edit rng, ["https://", "www.", "http://www."])
      end = pick(edit rng, [" ", "\u{a0}", "\u{3000}", "、", "。", "|", ">", "<"])
      "{start}plan.org/{some_of(edit rng, address_parts, "")}{end}PLAN"
    }
  }
}

test "the mentions are just the titles outside links, addresses and code" (seed: u32) {
  var rng = random.new(seed)
  text = List.filled_by(6, _ => any_piece(edit rng)).join(pick(edit rng, [" ", "\n", "\n\n"]))
  found = index_with(text, ["Plan.md"]).unlinked_mentions("Plan.md")
  expect found.map(place => place.span.start) == text.find_all_bytes("PLAN")
}
