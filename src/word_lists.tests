import ./arrangements { rearrange, rearranged }
import ./breaks { Awkwardness, flaws, flaws_in }
import ./limits { Layout }
import ./samples { studio }

test "a curly apostrophe is an apostrophe, and a closing quote hides no full stop" {
  layout = Layout { ..studio().layout, no_break_after: Set.of(["'yan"]) }
  expect flaws(["Ga ’yan", "mata"], layout) == [:awkward_break(1, :after_word("’yan"))]
  expect flaws_in("Ya ce ‘Zo.’|Ne").is_empty()
}

test "a quote that closes after punctuation changes no break" {
  (mark, quote) = (each(".", ",", "?", "!"), each("'", "’", "\"", "”"))
  expect flaws_in("Zo{mark}{quote}|ne").is_empty()
  expect flaws_in("Kare|ne{mark}{quote}") == [:awkward_break(1, :before_word("ne"))]
}

test "a dash or an ellipsis parts two words as a space does, and a hyphen doesn't" {
  mark = each("–", "—", "--", "---", "…", "...", "....", "?—", "-")
  joint = "{each("", " ")}{mark}{each("", " ")}"
  is_parted = joint != "-"
  word = each("the", "Mr.", "ni\u{301}")
  expect flaws_in("He ran{joint}{word}|Dog")
    == if is_parted { [:awkward_break(1, :after_word(word))] } else { [] }
  expect flaws_in("Kare|ne{joint}ko")
    == if is_parted { [:awkward_break(1, :before_word("ne"))] } else { [] }

  // A suggested break keeps the word with its neighbor, and isn't put at an unspaced mark.
  (suggested, _) =
    rearranged("Every dog{mark}the|other dogs too") else panic("there is one speaker")
  expect suggested.replace("|", " ") == "Every dog{mark}the other dogs too"
  expect suggested.contains("the|") == (mark == "-")
}

test "a dash or an ellipsis between a listed word and the break makes it fair" {
  mark = each("–", "—", "--", "…", "...")
  expect flaws_in(
    each("Ran{mark}the{mark}|dog", "Ran{mark}the,|dog", "Kare|{mark}ne{mark}ko", "Kare{mark}|ne")
  ).is_empty()
}

test "a straight apostrophe after a dash or an ellipsis is part of the next word" {
  mark = each("–", "—", "--", "…", "...")
  layout = Layout { ..studio().layout, no_break_after: Set.of(["'yan", "ya"]) }
  expect flaws(["Ga{mark}'yan", "mata"], layout) == [:awkward_break(1, :after_word("'yan"))]
  expect flaws(["Ga{mark}'ya", "mata"], layout).is_empty()
}

test "a list's entry may have a dash in it, and a blank one matches nothing" {
  entries: Set<Text> = Set.of(["kano–jos", ""])
  layout = Layout { ..studio().layout, no_break_after: entries, no_break_before: entries }
  expect flaws(["The Kano–Jos", "road"], layout) == [:awkward_break(1, :after_word("Kano–Jos"))]
  expect flaws(["Go", "Kano–Jos"], layout) == [:awkward_break(1, :before_word("Kano–Jos"))]
  expect flaws(each(["Wait—", "no"], ["Wait", "…no"]), layout).is_empty()
}

pub fn listing(after: [Text], before: [Text]) -> Layout {
  Layout {
    ..studio().layout,
    no_break_after: Set.of(after.map(entry => word_key(entry))),
    no_break_before: Set.of(before.map(entry => word_key(entry))),
  }
}

// Checks the finding for a break between two words, and that even the narrowest layout has none.
fn expect_break(last: Str, first: Str, layout: Layout, reason: Awkwardness?) {
  lines: List<Text> = ["x {last}", "{first} x"]
  found = flaws(lines, Layout { ..layout, characters_per_line: 99 })
  expect found == if reason is some(why) { [:awkward_break(1, why)] } else { [] }

  best = rearrange(lines, Layout { ..layout, characters_per_line: 1, max_lines: 9 })
    else panic("there is one speaker")
  expect flaws(best.lines, Layout { ..layout, characters_per_line: 99, max_lines: 9 }).is_empty()
}

test "an entry matches with its own punctuation, whatever more is on the side away from the break" {
  core = each("Jr", "p.m", "o\u{323}\u{300}", "a–b", "&")
  entry = "{each("", "(", "#", "...")}{core}{each("", ".", "?!", "…", "...")}"
  (opening, closing) =
    each(("", ""), ("(", ","), ("(\"", ".')"), ("♪", "♪"), ("ran—", "—ran"), ("ran...“", "”...ran"))

  expect_break("{opening}{entry}", "ok", listing([entry], []), :after_word(entry))
  expect_break("ok", "{entry}{closing}", listing([], [entry]), :before_word(entry))
}

test "an entry doesn't match part of a word, or with other punctuation at the break" {
  entry = each("p.m.", "&", "(a)", "#1")
  after = each("q{entry}", "q-{entry}", "q,{entry}", "'{entry}", "{entry},", "{entry}—")
  expect_break(after, "ok", listing([entry], []), none)
  before = each("{entry}q", "{entry}-q", "{entry},q", "{entry}'s", "\"{entry}", "…{entry}")
  expect_break("ok", before, listing([], [entry]), none)
}

test "an entry doesn't match without its punctuation" {
  layout = listing(["(a)", "Mr."], ["p.m.", "then..."])
  expect_break(each("a)", "Mr"), each("p.m", "p.m,", "then", "then.."), layout, none)
}

test "an entry's own dash or ellipsis parts it from its neighbor" {
  mark = each("—", "--", "…", "...")
  expect_break("ran{mark}and", "ok", listing(["{mark}and"], []), :after_word("{mark}and"))
  expect_break("ok", "then{mark}I", listing([], ["then{mark}"]), :before_word("then{mark}"))
}

test "where several entries match, the finding has the most letters and the least punctuation" {
  layout = listing(["ya", "'ya", "(ya"], ["then", "then...", "kano", "kano–jos"])
  expect_break("(‘ya", "ok", layout, :after_word("‘ya"))
  expect_break("(ya", "ok", layout, :after_word("ya"))
  expect_break("ok", "then...", layout, :before_word("then"))
  expect_break("ok", "Kano–Jos,", layout, :before_word("Kano–Jos"))
}
