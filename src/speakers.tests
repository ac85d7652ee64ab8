import random
import ./arrangements { rearrange, rearranged }
import ./breaks { Flaw, flaws, flaws_in }
import ./limits { Layout }
import ./samples { lines_of, studio }

test "each speaker keeps a line" {
  expect rearranged("- Hi|- Where are you going to?") == ("- Hi|- Where are you going to?", 5)
  expect rearranged("- Hi|- Hello|- Hey") is none
  expect rearranged("Tola and Musa - come over") == ("Tola and Musa -|come over", 0)
}

test "a second speaker on the same line keeps their dash" {
  expect rearranged("- Where to? - To the market.") == ("- Where to?|- To the market.", 0)
  expect flaws_in("- Where to? -|To the market.") == [:awkward_break(1, :after_word("-"))]
}

table Saying | text: Str {
  short      | "- Hi."
  question   | "- Where are you going?"
  unspaced   | "-Look out!"
  trailing   | "– Well…"
  aside      | "- Tola - come!"
}

test "each speaker is given a line, however they were typed" (
  first: Saying,
  rest: List<(Bool, Saying)>,
) {
  var typed = "{first.text}"
  for (is_on_new_line, saying) in rest {
    typed.add("{if is_on_new_line { "|" } else { " " }}{saying.text}")
  }

  sayings = ([first] + rest.map(((_, saying)) => saying)).map(saying => "{saying.text}")
  layout = Layout { ..studio().layout, max_lines: min(sayings.size, 9) }
  expect rearrange(lines_of(typed), layout)?.lines == if sayings.size > 9 { none } else { sayings }
}

// What may come before a dash, and whether the dash is then a new speaker's.
table Ending | text: Str | in_dialog: Bool | elsewhere: Bool {
  bare       | ""        | false           | false
  comma      | ","       | false           | false
  stop       | "."       | true            | true
  question   | "?"       | true            | true
  cry        | "!"       | true            | true
  ellipsis   | "…"       | true            | true
  sound      | " [hums]" | true            | false
  aside      | " (low)"  | true            | false
  note       | " ♪"      | true            | false
  beamed     | "♫"       | true            | false
}

test "just the dashes that mark speakers get a line, or a finding at a line's end" {
  var rng = random.new(u64(each(0..5000)))
  is_dialog = rng.below(2) == 0
  var typed = if is_dialog { "- Go" } else { "Go" }
  var turns: List<Text> = [typed], stranded = List<Flaw>()
  for _ in 0..=rng.below(3) {
    ending = Ending.all[rng.below(Ending.all.size)]
    var tail = "{ending.text}"
    for _ in 0..rng.below(3) {
      tail.add(["", "", " ", "\u{a0}", "|"][rng.below(5)])
      tail.add(["\"", "”", "'", "’", "»"][rng.below(5)])
    }

    dash = ["-", "–", "—"][rng.below(3)]
    (before, after) = [(" ", " "), (" ", ""), ("|", " "), (" ", "|")][rng.below(4)]
    typed.add("{tail}{before}{dash}{after}Ƙi")
    turns[turns.size - 1].add(tail.replace("|", " "))
    next = "{dash}{after.replace("|", " ")}Ƙi"
    if before == "|" or if is_dialog { ending.in_dialog } else { ending.elsewhere } {
      turns.push(next)
      if after == "|" {
        stranded.push(:awkward_break(typed.count("|"), :after_word(dash)))
      }
    } else {
      turns[turns.size - 1].add(" {next}")
    }
  }

  layout = Layout { ..studio().layout, characters_per_line: 99, max_lines: 1 + rng.below(4) }
  expect flaws(lines_of(typed), layout).filter(flaw => flaw is :awkward_break(_, _)) == stranded
  expect rearrange(lines_of(typed), layout)?.lines
    == if turns.size > layout.max_lines { none } else { turns }
}

test "quotes that follow no sentence don't make a dash a speaker's" {
  expect rearranged("\" - Go") == ("\" - Go", 0)
  expect flaws_in("\" -|Go").is_empty()
}
