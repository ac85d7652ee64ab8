import random
import ./arrangements { rearrange }
import ./samples { studio }
import ./word_lists { word_key }

fn flaws_in(text: Str) -> List<Flaw> { flaws(lines_in(text), studio().layout) }
fn lines_in(text: Str) -> List<Text> { text.split('|').map(line => "{line}") }

fn rearranged(text: Str) -> (Text, Int)? {
  arrangement = try rearrange(lines_in(text), studio().layout)
  (arrangement.lines.join("|"), arrangement.overflow)
}

test "lines that are too long or too many" {
  expect flaws_in("{"o\u{323}\u{300}".repeat(20)}|b").is_empty()
  expect flaws_in("b|{"x".repeat(21)}|c") == [:too_many_lines(3), :long_line(2, 21)]
}

test "a break that strands a word, in any case or normal form" {
  expect flaws_in("Look! \"The|dog\"") == [:awkward_break(1, :after_word("The"))]
  expect flaws_in("Ask Mr.|Bello") == [:awkward_break(1, :after_word("Mr."))]
  expect flaws_in("Ó wà ni\u{301}|ilé") == [:awkward_break(1, :after_word("ni\u{301}"))]
  expect flaws_in("Wannan kare|ne!") == [:awkward_break(1, :before_word("ne"))]
  expect flaws_in(each("An ele-|phant", "I was-|Never mind")) == [:awkward_break(1, :inside_word)]
}

test "punctuation, another tone or another speaker makes a break fair" {
  expect flaws_in(each("I want to.|Do you?", "Kai,|ne", "Òun ni|ọba", "- It's the|- Hush!"))
    .is_empty()
  expect flaws_in(each("I was--|Never mind", "Wait--|no", "Ga 'a|nan")).is_empty()
  expect flaws_in(each("I was–|Never", "I was—|Never", "I was -|Never", "Apollo-|11")).is_empty()
}

test "a break is moved to a fair place, and to punctuation if it can be" {
  expect rearranged("We all went to the|big market") == ("We all went|to the big market", 0)
  expect rearranged("Come on, we can all go home") == ("Come on,|we can all go home", 0)
  expect rearranged("Go|to|bed") == ("Go to bed", 0)
  expect rearranged("Suna guje-|guje") == ("Suna guje-guje", 0)
}

test "characters go only if no fair break fits" {
  expect rearranged("Everybody ran to the|enormous waterfall")
    == ("Everybody ran|to the enormous waterfall", 5)
}

test "each speaker keeps a line" {
  expect rearranged("- Hi|- Where are you going to?") == ("- Hi|- Where are you going to?", 5)
  expect rearranged("- Hi|- Hello|- Hey") is none
  expect rearranged("Tola and Musa - come over") == ("Tola and Musa -|come over", 0)
}

table Word | text: Str {
  article  | "the"
  copula   | "ne"
  clause   | "to,"
  toned    | "ọ̀rẹ́"
  middling | "market"
  lengthy  | "hippopotamuses"
}

test "no way of breaking the words in two overflows less" (first: Word, rest: List<Word>) {
  words = ([first] + rest).map(word => "{word.text}")
  best = rearrange([words.join(" ")], studio().layout) else panic("there is one speaker")
  expect best.lines.join(" ") == words.join(" ")
  expect flaws(best.lines, studio().layout).all(flaw => flaw is :long_line(_, _))
  expect best.overflow == best.lines.sum(line => max(character_count(line) - 20, 0))

  for at in 1..=words.size {
    if words[at - 1] == "the" or (words.get(at) == "ne" and words[at - 1] != "to,") { continue }
    lines = [words[..at].join(" "), words[at..].join(" ")]
    expect best.overflow <= lines.sum(line => max(character_count(line) - 20, 0))
  }
}

test "no text makes it panic" (text: List<Text>) {
  lines = wording.visible_lines(text)
  _ = flaws(lines, studio().layout)
  _ = rearrange(lines, studio().layout)
}

test "a second speaker on the same line keeps their dash" {
  expect rearranged("- Where to? - To the market.") == ("- Where to?|- To the market.", 0)
  expect flaws_in("- Where to? -|To the market.") == [:awkward_break(1, :after_word("-"))]
}

table Saying | text: Str {
  short      | "- Hi."
  question   | "- Where are you going?"
  unspaced   | "-Look out!"
  trailing   | "– Well…"
  aside      | "- Tola - come!"
}

test "each speaker is given a line, however they were typed" (
  first: Saying,
  rest: List<(Bool, Saying)>,
) {
  var typed = "{first.text}"
  for (is_on_new_line, saying) in rest {
    typed.add("{if is_on_new_line { "|" } else { " " }}{saying.text}")
  }

  sayings = ([first] + rest.map(((_, saying)) => saying)).map(saying => "{saying.text}")
  layout = Layout { ..studio().layout, max_lines: min(sayings.size, 9) }
  expect rearrange(lines_in(typed), layout)?.lines == if sayings.size > 9 { none } else { sayings }
}

test "a curly apostrophe is an apostrophe, and a closing quote hides no full stop" {
  layout = Layout { ..studio().layout, no_break_after: Set.of(["'yan"]) }
  expect flaws(["Ga ’yan", "mata"], layout) == [:awkward_break(1, :after_word("’yan"))]
  expect flaws_in("Ya ce ‘Zo.’|Ne").is_empty()
}

test "a quote that closes after punctuation changes no break" {
  (mark, quote) = (each(".", ",", "?", "!"), each("'", "’", "\"", "”"))
  expect flaws_in("Zo{mark}{quote}|ne").is_empty()
  expect flaws_in("Kare|ne{mark}{quote}") == [:awkward_break(1, :before_word("ne"))]
}

test "a dash or an ellipsis parts two words as a space does, and a hyphen doesn't" {
  mark = each("–", "—", "--", "---", "…", "...", "....", "?—", "-")
  joint = "{each("", " ")}{mark}{each("", " ")}"
  is_parted = joint != "-"
  word = each("the", "Mr.", "ni\u{301}")
  expect flaws_in("He ran{joint}{word}|Dog")
    == if is_parted { [:awkward_break(1, :after_word(word))] } else { [] }
  expect flaws_in("Kare|ne{joint}ko")
    == if is_parted { [:awkward_break(1, :before_word("ne"))] } else { [] }

  // A suggested break keeps the word with its neighbor, and isn't put at an unspaced mark.
  (suggested, _) =
    rearranged("Every dog{mark}the|other dogs too") else panic("there is one speaker")
  expect suggested.replace("|", " ") == "Every dog{mark}the other dogs too"
  expect suggested.contains("the|") == (mark == "-")
}

test "a dash or an ellipsis between a listed word and the break makes it fair" {
  mark = each("–", "—", "--", "…", "...")
  expect flaws_in(
    each("Ran{mark}the{mark}|dog", "Ran{mark}the,|dog", "Kare|{mark}ne{mark}ko", "Kare{mark}|ne")
  ).is_empty()
}

test "a straight apostrophe after a dash or an ellipsis is part of the next word" {
  mark = each("–", "—", "--", "…", "...")
  layout = Layout { ..studio().layout, no_break_after: Set.of(["'yan", "ya"]) }
  expect flaws(["Ga{mark}'yan", "mata"], layout) == [:awkward_break(1, :after_word("'yan"))]
  expect flaws(["Ga{mark}'ya", "mata"], layout).is_empty()
}

test "a list's entry may have a dash in it, and a blank one matches nothing" {
  entries: Set<Text> = Set.of(["kano–jos", ""])
  layout = Layout { ..studio().layout, no_break_after: entries, no_break_before: entries }
  expect flaws(["The Kano–Jos", "road"], layout) == [:awkward_break(1, :after_word("Kano–Jos"))]
  expect flaws(["Go", "Kano–Jos"], layout) == [:awkward_break(1, :before_word("Kano–Jos"))]
  expect flaws(each(["Wait—", "no"], ["Wait", "…no"]), layout).is_empty()
}

test "a word that's rejoined doesn't come to start a line, if it's listed" {
  layout = Layout { ..studio().layout, no_break_before: Set.of(["guje-guje"]) }
  expect rearrange(lines_in("Yara suna guje-|guje a gida"), layout)?.lines
    == ["Yara suna guje-guje", "a gida"]
}

test "nor does one whose first part is listed" {
  expect rearranged("Wannan babban ne-|ko ya zo gida") == ("Wannan babban ne-ko|ya zo gida", 0)
}

test "no suggested break would itself be reported as awkward" {
  var rng = random.new(u64(each(0..20_000)))
  words = ["the", "ne", "ne", "Mr.", "dog", "Tola", "'a"]
  joints = [
    " ", " ", "|", "-", "-|", "-|", "- ", "—", " – ", "--|", "...", "… ", ", ", ".' ", "|- ",
  ]
  var text = "{words[rng.below(words.size)]}"
  for _ in 0..rng.below(8) {
    text.add("{joints[rng.below(joints.size)]}{words[rng.below(words.size)]}")
  }

  layout = Layout {
    characters_per_line: 1 + rng.below(20),
    max_lines: 2 + rng.below(3),
    no_break_after: Set.of(["the", "mr.", "dog-the"]),
    no_break_before: Set.of(["ne", "dog-ne", "the-dog"]),
  }

  best = rearrange(lines_in(text), layout) else return
  expect flaws(best.lines, layout).all(flaw => flaw is :long_line(_, _))
  expect best.lines.join("").replace(" ", "") == text.replace("|", "").replace(" ", "")
}

// A line may break between any two of these.
table Lyric | text: Str  | is_word: Bool | is_punctuated: Bool {
  note      | "♪"        | false         | true
  dots      | "..."      | false         | true
  cry       | "?!"       | false         | true
  short     | "la"       | true          | false
  long      | "twinkles" | true          | false
  clause    | "ƙwai,"    | true          | true
  number    | "3"        | true          | false
}

data SungLine { text: Text, is_punctuated: Bool }

// Returns each way to break one singer's text that leaves something to read on every line.
fn readable_layouts(dash: Str, sung: [Lyric]) -> List<List<SungLine>> {
  var layouts = List<List<SungLine>>()
  for breaks in 0..1 << (sung.size - 1) {
    var lines = List<SungLine>(), start = 0, is_readable = true
    for end in 1..=sung.size {
      if end < sung.size and (breaks >> (end - 1)) % 2 == 0 { continue }
      line = sung[start..end]
      if line.any(lyric => lyric.is_word) != sung.any(lyric => lyric.is_word) {
        is_readable = false
      }

      text = line.map(lyric => lyric.text).join(" ")
      lines.push(SungLine {
        text: if start == 0 { dash + text } else { text },
        is_punctuated: sung[end - 1].is_punctuated,
      })

      start = end
    }

    if is_readable { layouts.push(lines) }
  }

  layouts
}

// The least is the best: by overflow, then lines, then unpunctuated ends, then evenness.
fn rank(lines: [SungLine], layout: Layout) -> List<Int> {
  widths = lines.map(line => line.text.char_count())
  [
    widths.sum(width => max(width - layout.characters_per_line, 0)),
    lines.size,
    lines.count(line => not line.is_punctuated),
    widths.sum(width => width * width),
  ]
}

test "the layout is the best of those with a word on each line, for each speaker who has one" {
  var rng = random.new(u64(each(0..3000)))
  layout = Layout {
    ..studio().layout,
    characters_per_line: 1 + rng.below(16),
    max_lines: 2 + rng.below(3),
  }

  dash = ["", "- "][rng.below(2)]
  var typed = List<Text>(), layouts: List<List<SungLine>> = [[]]
  for _ in 0..if dash == "" { 1 } else { 1 + rng.below(2) } {
    sung = List.filled_by(1 + rng.below(5), _ => Lyric.all[rng.below(Lyric.all.size)])
    typed.push(dash + sung.map(lyric => lyric.text).join(" "))
    layouts = layouts.flat_map(above => readable_layouts(dash, sung).map(lines => above + lines))
  }

  layouts.retain(lines => lines.size <= layout.max_lines)
  best = rearrange(typed, layout) else panic("there's a line for each speaker")
  chosen = layouts.first_where(lines => lines.map(line => line.text) == best.lines)
  expect chosen is some(lines) and layouts.all(other => rank(lines, layout) <= rank(other, layout))
}

// What may come before a dash, and whether the dash is then a new speaker's.
table Ending | text: Str | in_dialog: Bool | elsewhere: Bool {
  bare       | ""        | false           | false
  comma      | ","       | false           | false
  stop       | "."       | true            | true
  question   | "?"       | true            | true
  cry        | "!"       | true            | true
  ellipsis   | "…"       | true            | true
  sound      | " [hums]" | true            | false
  aside      | " (low)"  | true            | false
  note       | " ♪"      | true            | false
  beamed     | "♫"       | true            | false
}

test "just the dashes that mark speakers get a line, or a finding at a line's end" {
  var rng = random.new(u64(each(0..5000)))
  is_dialog = rng.below(2) == 0
  var typed = if is_dialog { "- Go" } else { "Go" }
  var turns: List<Text> = [typed], stranded = List<Flaw>()
  for _ in 0..=rng.below(3) {
    ending = Ending.all[rng.below(Ending.all.size)]
    var tail = "{ending.text}"
    for _ in 0..rng.below(3) {
      tail.add(["", "", " ", "\u{a0}", "|"][rng.below(5)])
      tail.add(["\"", "”", "'", "’", "»"][rng.below(5)])
    }

    dash = ["-", "–", "—"][rng.below(3)]
    (before, after) = [(" ", " "), (" ", ""), ("|", " "), (" ", "|")][rng.below(4)]
    typed.add("{tail}{before}{dash}{after}Ƙi")
    turns[turns.size - 1].add(tail.replace("|", " "))
    next = "{dash}{after.replace("|", " ")}Ƙi"
    if before == "|" or if is_dialog { ending.in_dialog } else { ending.elsewhere } {
      turns.push(next)
      if after == "|" {
        stranded.push(:awkward_break(typed.count("|"), :after_word(dash)))
      }
    } else {
      turns[turns.size - 1].add(" {next}")
    }
  }

  layout = Layout { ..studio().layout, characters_per_line: 99, max_lines: 1 + rng.below(4) }
  expect flaws(lines_in(typed), layout).filter(flaw => flaw is :awkward_break(_, _)) == stranded
  expect rearrange(lines_in(typed), layout)?.lines
    == if turns.size > layout.max_lines { none } else { turns }
}

test "quotes that follow no sentence don't make a dash a speaker's" {
  expect rearranged("\" - Go") == ("\" - Go", 0)
  expect flaws_in("\" -|Go").is_empty()
}

test "words keep their spelling, whichever of their hyphens the lines were broken at" {
  var rng = random.new(u64(each(0..5000)))
  parts = ["man", "Man", "Ilé", "E\u{323}\u{300}kọ́", "Ɗan", "ɓera", "ʼyan", "ǅ", "中", "the", "Ne"]
  var spelled = "{parts[rng.below(parts.size)]}"
  var typed = copy spelled, inside = List<Flaw>()
  for _ in 0..rng.below(8) {
    (joint, as_typed) = [(" ", " "), (" ", "|"), ("-", "-"), ("-", "-|")][rng.below(4)]
    part = parts[rng.below(parts.size)]
    spelled.add("{joint}{part}")
    typed.add("{as_typed}{part}")
    if as_typed == "-|" { inside.push(:awkward_break(typed.count("|"), :inside_word)) }
  }

  layout = Layout { ..studio().layout, characters_per_line: 1 + rng.below(20), max_lines: 3 }
  expect flaws(lines_in(typed), layout).filter(flaw => flaw is :awkward_break(_, :inside_word))
    == inside
  best = rearrange(lines_in(typed), layout) else panic("there is one speaker")
  expect best.lines.join(" ") == spelled
  expect flaws(best.lines, layout).all(flaw => flaw is :long_line(_, _))
}

fn listing(after: [Text], before: [Text]) -> Layout {
  Layout {
    ..studio().layout,
    no_break_after: Set.of(after.map(entry => word_key(entry))),
    no_break_before: Set.of(before.map(entry => word_key(entry))),
  }
}

// Checks the finding for a break between two words, and that even the narrowest layout has none.
fn expect_break(last: Str, first: Str, layout: Layout, reason: Awkwardness?) {
  lines: List<Text> = ["x {last}", "{first} x"]
  found = flaws(lines, Layout { ..layout, characters_per_line: 99 })
  expect found == if reason is some(why) { [:awkward_break(1, why)] } else { [] }

  best = rearrange(lines, Layout { ..layout, characters_per_line: 1, max_lines: 9 })
    else panic("there is one speaker")
  expect flaws(best.lines, Layout { ..layout, characters_per_line: 99, max_lines: 9 }).is_empty()
}

test "an entry matches with its own punctuation, whatever more is on the side away from the break" {
  core = each("Jr", "p.m", "o\u{323}\u{300}", "a–b", "&")
  entry = "{each("", "(", "#", "...")}{core}{each("", ".", "?!", "…", "...")}"
  (opening, closing) =
    each(("", ""), ("(", ","), ("(\"", ".')"), ("♪", "♪"), ("ran—", "—ran"), ("ran...“", "”...ran"))

  expect_break("{opening}{entry}", "ok", listing([entry], []), :after_word(entry))
  expect_break("ok", "{entry}{closing}", listing([], [entry]), :before_word(entry))
}

test "an entry doesn't match part of a word, or with other punctuation at the break" {
  entry = each("p.m.", "&", "(a)", "#1")
  after = each("q{entry}", "q-{entry}", "q,{entry}", "'{entry}", "{entry},", "{entry}—")
  expect_break(after, "ok", listing([entry], []), none)
  before = each("{entry}q", "{entry}-q", "{entry},q", "{entry}'s", "\"{entry}", "…{entry}")
  expect_break("ok", before, listing([], [entry]), none)
}

test "an entry doesn't match without its punctuation" {
  layout = listing(["(a)", "Mr."], ["p.m.", "then..."])
  expect_break(each("a)", "Mr"), each("p.m", "p.m,", "then", "then.."), layout, none)
}

test "an entry's own dash or ellipsis parts it from its neighbor" {
  mark = each("—", "--", "…", "...")
  expect_break("ran{mark}and", "ok", listing(["{mark}and"], []), :after_word("{mark}and"))
  expect_break("ok", "then{mark}I", listing([], ["then{mark}"]), :before_word("then{mark}"))
}

test "where several entries match, the finding has the most letters and the least punctuation" {
  layout = listing(["ya", "'ya", "(ya"], ["then", "then...", "kano", "kano–jos"])
  expect_break("(‘ya", "ok", layout, :after_word("‘ya"))
  expect_break("(ya", "ok", layout, :after_word("ya"))
  expect_break("ok", "then...", layout, :before_word("then"))
  expect_break("ok", "Kano–Jos,", layout, :before_word("Kano–Jos"))
}

test "where speakers, songs, names and lists meet, a suggestion needs no further change" {
  var rng = random.new(u64(each(0..5000)))
  words = ["the", "Man", "p.m.", "p.m.,", "then...", "&", "♪", "...", "[hi]", "\"Go!\"", "»", "-"]
  joints = [" ", " ", " ", "|", "-|", "- ", "—", " - ", " -|", "|- ", "\u{a0}"]
  var text = "{["", "- "][rng.below(2)]}{words[rng.below(words.size)]}"
  for _ in 0..rng.below(8) {
    text.add("{joints[rng.below(joints.size)]}{words[rng.below(words.size)]}")
  }

  layout = Layout {
    ..listing(["the", "&", "man-man"], ["p.m.", "then...", "♪", "man-the"]),
    characters_per_line: 1 + rng.below(20),
    max_lines: 2 + rng.below(3),
  }

  best = rearrange(lines_in(text), layout) else return
  expect flaws(best.lines, layout).all(flaw => flaw is :long_line(_, _))
  expect best.lines.join("").replace(" ", "") == text.replace("|", "").replace(" ", "")

  // With no limit on width there's a line for each speaker, so none was hidden inside another's.
  roomy = Layout { ..layout, characters_per_line: 1000, max_lines: 1000 }
  speakers = 1 + best.lines[1..].count(line => line.starts_with("-"))
  expect rearrange(best.lines, roomy)?.lines.size == speakers
}
