// Bad line breaks, and how to lay a caption out without them. Lines here are the visible ones.

import unicode
import ./limits { Layout }
import ./punctuation { ends_clause }
import ./speakers { starts_with_dash }
import ./word_lists { listed_ending, listed_opening }
import ./wording { character_count, has_letter_or_digit }

// Lines are numbered from 1, and an awkward break comes at the end of its line.
pub type Flaw =
  | too_many_lines(count: Int)
  | long_line(line: Int, characters: Int)
  | awkward_break(line: Int, Awkwardness)

pub type Awkwardness = after_word(Text) | before_word(Text) | inside_word

// Lines with no awkward break, and how many characters in all stick out past their ends.
pub data Arrangement { lines: List<Text>, overflow: Int }

pub fn flaws(lines: [Text], layout: Layout) -> List<Flaw> {
  words = speakers.words_by_line(lines)
  var found = List<Flaw>()
  if lines.size > layout.max_lines { found.push(:too_many_lines(lines.size)) }
  for at, line in lines {
    characters = character_count(line)
    if characters > layout.characters_per_line { found.push(:long_line(at + 1, characters)) }
    next = lines.get(at + 1) else continue
    (last, first) = (words[at][words[at].size - 1], words[at + 1][0])
    if first.speaker != last.speaker { continue }
    if last.speakers_dash is some(dash) {
      found.push(:awkward_break(at + 1, :after_word(dash)))
    } else if awkwardness(line, next, layout) is some(reason) {
      found.push(:awkward_break(at + 1, reason))
    }
  }

  found
}

// Returns the arrangement that needs the fewest characters cut, or none if there are more speakers
// than lines. Each line has a letter or digit, unless its speaker has none.
pub fn rearrange(lines: [Text], layout: Layout) -> Arrangement? {
  phrases = phrases_of(lines, layout)
  is_enough = enough_for_a_line(phrases)
  var drafts = List.filled(phrases.size + 1, Draft.none_yet())
  drafts[0] = Draft {}

  // After each round, drafts[n] is the best way to set the first n phrases in that many lines.
  for _ in 0..min(layout.max_lines, phrases.size) {
    for end in reverse 1..=phrases.size {
      var width = -1, has_enough = false
      for start in reverse 0..end {
        if phrases[start].speaker != phrases[end - 1].speaker { break }
        width += phrases[start].characters + 1
        if is_enough[start] { has_enough = true }
        if has_enough and drafts[start] is some(draft) {
          longer = draft.with_line(start, width, phrases[end - 1], layout)
          if not (drafts[end] is some(rival) and rival <= longer) { drafts[end] = longer }
        }
      }
    }
  }

  best = try drafts[phrases.size]
  bounds = best.line_starts + [phrases.size]
  Arrangement {
    lines: List.filled_by(best.line_starts.size, at => {
      phrases[bounds[at]..bounds[at + 1]].map(phrase => phrase.text).join(" ")
    }),
    overflow: best.overflow,
  }
}

// Words that have to stay on one line.
data Phrase { text: Text, characters: Int, speaker: Int }

fn Phrase.add(edit self, text: Str) {
  @text.add(text)
  @characters = character_count(@text)
}

// Tells, for each phrase, whether it could be a line by itself.
fn enough_for_a_line(phrases: [Phrase]) -> List<Bool> {
  phrases.chunks_by(phrase => phrase.speaker).flat_map(turn => {
    has_word = turn.map(phrase => has_letter_or_digit(phrase.text))
    if has_word.has(true) { has_word } else { List.filled(turn.size, true) }
  })
}

// A field counts only if those above it are equal.
data Draft {
  overflow: Int = 0,
  line_count: Int = 0,
  unpunctuated_ends: Int = 0,
  squared_widths: Int = 0,  // This is least when the lines are even.
  line_starts: List<Int> = [],
}

Draft is Ordered

fn Draft.none_yet() -> Draft? { none }

fn Draft.with_line(self, start: Int, width: Int, last: Phrase, layout: Layout) -> Draft {
  Draft {
    overflow: @overflow + max(width - layout.characters_per_line, 0),
    line_count: @line_count + 1,
    unpunctuated_ends: @unpunctuated_ends + if ends_clause(last.text) { 0 } else { 1 },
    squared_widths: @squared_widths + width * width,
    line_starts: @line_starts + [start],
  }
}

fn phrases_of(lines: [Text], layout: Layout) -> List<Phrase> {
  var phrases = List<Phrase>(), follows_speakers_dash = false
  for words in speakers.words_by_line(lines) {
    for at, word in words {
      is_held = replace(edit follows_speakers_dash, word.speakers_dash is not none)
      if edit phrases.last() is some(phrase) and phrase.speaker == word.speaker {
        reason = awkwardness(phrase.text, word.text, layout)

        // A dash mustn't come to start a line, since it would look like another speaker.
        if reason is not none or is_held or starts_with_dash(word.text) {
          phrase.add(
            if at == 0 and reason == :inside_word { "{word.text}" } else { " {word.text}" }
          )
          continue
        }
      }

      phrases.push(Phrase {
        text: word.text,
        characters: character_count(word.text),
        speaker: word.speaker,
      })
    }
  }

  without_awkward_starts(phrases, layout)
}

// A word that's been rejoined may be a listed one, though its first half wasn't.
fn without_awkward_starts(take phrases: List<Phrase>, layout: Layout) -> List<Phrase> {
  var joined = List<Phrase>()
  for phrase in take phrases {
    if edit joined.last() is some(previous)
        and previous.speaker == phrase.speaker
        and awkwardness(previous.text, phrase.text, layout) is not none {
      previous.add(" {phrase.text}")
    } else {
      joined.push(phrase)
    }
  }

  joined
}

// Says what would be wrong with a line break between the words at which two texts meet.
fn awkwardness(before: Str, after: Str, layout: Layout) -> Awkwardness? {
  last = unicode.words(before).last() else panic("a visible line has a word")
  first = unicode.words(after).first() else panic("a visible line has a word")
  goes_on = first.char_list().first() is some(c) and unicode.is_letter(c)
  if goes_on and last.strip_suffix("-") is some(stem) and not ends_clause(stem) {
    return :inside_word
  }

  if listed_ending(last, layout.no_break_after) is some(word) { return :after_word(word) }
  if ends_clause(last) { return none }
  :before_word(try listed_opening(first, layout.no_break_before))
}
