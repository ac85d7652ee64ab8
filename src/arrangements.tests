import random
import ./breaks { Flaw, flaws }
import ./samples { lines_of, studio }
import ./word_lists { listing }

pub fn rearranged(text: Str) -> (Text, Int)? {
  arrangement = try rearrange(lines_of(text), studio().layout)
  (arrangement.lines.join("|"), arrangement.overflow)
}

test "a break is moved to a fair place, and to punctuation if it can be" {
  expect rearranged("We all went to the|big market") == ("We all went|to the big market", 0)
  expect rearranged("Come on, we can all go home") == ("Come on,|we can all go home", 0)
  expect rearranged("Go|to|bed") == ("Go to bed", 0)
  expect rearranged("Suna guje-|guje") == ("Suna guje-guje", 0)
}

test "characters go only if no fair break fits" {
  expect rearranged("Everybody ran to the|enormous waterfall")
    == ("Everybody ran|to the enormous waterfall", 5)
}

table Word | text: Str {
  article  | "the"
  copula   | "ne"
  clause   | "to,"
  toned    | "ọ̀rẹ́"
  middling | "market"
  lengthy  | "hippopotamuses"
}

test "no way of breaking the words in two overflows less" (first: Word, rest: List<Word>) {
  words = ([first] + rest).map(word => "{word.text}")
  best = rearrange([words.join(" ")], studio().layout) else panic("there is one speaker")
  expect best.lines.join(" ") == words.join(" ")
  expect flaws(best.lines, studio().layout).all(flaw => flaw is :long_line(_, _))
  expect best.overflow == best.lines.sum(line => max(character_count(line) - 20, 0))

  for at in 1..=words.size {
    if words[at - 1] == "the" or (words.get(at) == "ne" and words[at - 1] != "to,") { continue }
    lines = [words[..at].join(" "), words[at..].join(" ")]
    expect best.overflow <= lines.sum(line => max(character_count(line) - 20, 0))
  }
}

test "a word that's rejoined doesn't come to start a line, if it's listed" {
  layout = Layout { ..studio().layout, no_break_before: Set.of(["guje-guje"]) }
  expect rearrange(lines_of("Yara suna guje-|guje a gida"), layout)?.lines
    == ["Yara suna guje-guje", "a gida"]
}

test "nor does one whose first part is listed" {
  expect rearranged("Wannan babban ne-|ko ya zo gida") == ("Wannan babban ne-ko|ya zo gida", 0)
}

test "words keep their spelling, whichever of their hyphens the lines were broken at" {
  var rng = random.new(u64(each(0..5000)))
  parts = ["man", "Man", "Ilé", "E\u{323}\u{300}kọ́", "Ɗan", "ɓera", "ʼyan", "ǅ", "中", "the", "Ne"]
  var spelled = "{parts[rng.below(parts.size)]}"
  var typed = copy spelled, inside = List<Flaw>()
  for _ in 0..rng.below(8) {
    (joint, as_typed) = [(" ", " "), (" ", "|"), ("-", "-"), ("-", "-|")][rng.below(4)]
    part = parts[rng.below(parts.size)]
    spelled.add("{joint}{part}")
    typed.add("{as_typed}{part}")
    if as_typed == "-|" { inside.push(:awkward_break(typed.count("|"), :inside_word)) }
  }

  layout = Layout { ..studio().layout, characters_per_line: 1 + rng.below(20), max_lines: 3 }
  expect flaws(lines_of(typed), layout).filter(flaw => flaw is :awkward_break(_, :inside_word))
    == inside
  best = rearrange(lines_of(typed), layout) else panic("there is one speaker")
  expect best.lines.join(" ") == spelled
  expect flaws(best.lines, layout).all(flaw => flaw is :long_line(_, _))
}

test "no suggested break would itself be reported as awkward" {
  var rng = random.new(u64(each(0..20_000)))
  words = ["the", "ne", "ne", "Mr.", "dog", "Tola", "'a"]
  joints = [
    " ", " ", "|", "-", "-|", "-|", "- ", "—", " – ", "--|", "...", "… ", ", ", ".' ", "|- ",
  ]
  var text = "{words[rng.below(words.size)]}"
  for _ in 0..rng.below(8) {
    text.add("{joints[rng.below(joints.size)]}{words[rng.below(words.size)]}")
  }

  layout = Layout {
    characters_per_line: 1 + rng.below(20),
    max_lines: 2 + rng.below(3),
    no_break_after: Set.of(["the", "mr.", "dog-the"]),
    no_break_before: Set.of(["ne", "dog-ne", "the-dog"]),
  }

  best = rearrange(lines_of(text), layout) else return
  expect flaws(best.lines, layout).all(flaw => flaw is :long_line(_, _))
  expect best.lines.join("").replace(" ", "") == text.replace("|", "").replace(" ", "")
}

// A line may break between any two of these.
table Lyric | text: Str  | is_word: Bool | is_punctuated: Bool {
  note      | "♪"        | false         | true
  dots      | "..."      | false         | true
  cry       | "?!"       | false         | true
  short     | "la"       | true          | false
  long      | "twinkles" | true          | false
  clause    | "ƙwai,"    | true          | true
  number    | "3"        | true          | false
}

data SungLine { text: Text, is_punctuated: Bool }

// Returns each way to break one singer's text that leaves something to read on every line.
fn readable_layouts(dash: Str, sung: [Lyric]) -> List<List<SungLine>> {
  var layouts = List<List<SungLine>>()
  for breaks in 0..1 << (sung.size - 1) {
    var lines = List<SungLine>(), start = 0, is_readable = true
    for end in 1..=sung.size {
      if end < sung.size and (breaks >> (end - 1)) % 2 == 0 { continue }
      line = sung[start..end]
      if line.any(lyric => lyric.is_word) != sung.any(lyric => lyric.is_word) {
        is_readable = false
      }

      text = line.map(lyric => lyric.text).join(" ")
      lines.push(SungLine {
        text: if start == 0 { dash + text } else { text },
        is_punctuated: sung[end - 1].is_punctuated,
      })

      start = end
    }

    if is_readable { layouts.push(lines) }
  }

  layouts
}

// The least is the best: by overflow, then lines, then unpunctuated ends, then evenness.
fn rank(lines: [SungLine], layout: Layout) -> List<Int> {
  widths = lines.map(line => line.text.char_count())
  [
    widths.sum(width => max(width - layout.characters_per_line, 0)),
    lines.size,
    lines.count(line => not line.is_punctuated),
    widths.sum(width => width * width),
  ]
}

test "the layout is the best of those with a word on each line, for each speaker who has one" {
  var rng = random.new(u64(each(0..3000)))
  layout = Layout {
    ..studio().layout,
    characters_per_line: 1 + rng.below(16),
    max_lines: 2 + rng.below(3),
  }

  dash = ["", "- "][rng.below(2)]
  var typed = List<Text>(), layouts: List<List<SungLine>> = [[]]
  for _ in 0..if dash == "" { 1 } else { 1 + rng.below(2) } {
    sung = List.filled_by(1 + rng.below(5), _ => Lyric.all[rng.below(Lyric.all.size)])
    typed.push(dash + sung.map(lyric => lyric.text).join(" "))
    layouts = layouts.flat_map(above => readable_layouts(dash, sung).map(lines => above + lines))
  }

  layouts.retain(lines => lines.size <= layout.max_lines)
  best = rearrange(typed, layout) else panic("there's a line for each speaker")
  chosen = layouts.first_where(lines => lines.map(line => line.text) == best.lines)
  expect chosen is some(lines) and layouts.all(other => rank(lines, layout) <= rank(other, layout))
}

test "where speakers, songs, names and lists meet, a suggestion needs no further change" {
  var rng = random.new(u64(each(0..5000)))
  words = ["the", "Man", "p.m.", "p.m.,", "then...", "&", "♪", "...", "[hi]", "\"Go!\"", "»", "-"]
  joints = [" ", " ", " ", "|", "-|", "- ", "—", " - ", " -|", "|- ", "\u{a0}"]
  var text = "{["", "- "][rng.below(2)]}{words[rng.below(words.size)]}"
  for _ in 0..rng.below(8) {
    text.add("{joints[rng.below(joints.size)]}{words[rng.below(words.size)]}")
  }

  layout = Layout {
    ..listing(["the", "&", "man-man"], ["p.m.", "then...", "♪", "man-the"]),
    characters_per_line: 1 + rng.below(20),
    max_lines: 2 + rng.below(3),
  }

  best = rearrange(lines_of(text), layout) else return
  expect flaws(best.lines, layout).all(flaw => flaw is :long_line(_, _))
  expect best.lines.join("").replace(" ", "") == text.replace("|", "").replace(" ", "")

  // With no limit on width there's a line for each speaker, so none was hidden inside another's.
  roomy = Layout { ..layout, characters_per_line: 1000, max_lines: 1000 }
  speakers = 1 + best.lines[1..].count(line => line.starts_with("-"))
  expect rearrange(best.lines, roomy)?.lines.size == speakers
}
