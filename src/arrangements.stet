// Lays a caption out with no awkward break. Lines here are the visible ones.

import ./breaks
import ./limits { Layout }
import ./punctuation { ends_clause }
import ./speakers
import ./wording { character_count, has_letter_or_digit }

// Lines with no awkward break, and how many characters in all stick out past their ends.
pub data Arrangement { lines: List<Text>, overflow: Int }

// Returns the arrangement that needs the fewest characters cut, or none if there are more speakers
// than lines. Each line has a letter or digit, unless its speaker has none.
pub fn rearrange(lines: [Text], layout: Layout) -> Arrangement? {
  phrases = phrases_of(lines, layout)
  is_enough = enough_for_a_line(phrases)
  var drafts = List.filled(phrases.size + 1, Draft.none_yet())
  drafts[0] = Draft {}

  // After each round, drafts[n] is the best way to set the first n phrases in that many lines.
  for _ in 0..min(layout.max_lines, phrases.size) {
    for end in reverse 1..=phrases.size {
      var width = -1, has_enough = false
      for start in reverse 0..end {
        if phrases[start].speaker != phrases[end - 1].speaker { break }
        width += phrases[start].characters + 1
        if is_enough[start] { has_enough = true }
        if has_enough and drafts[start] is some(draft) {
          longer = draft.with_line(start, width, phrases[end - 1], layout)
          if not (drafts[end] is some(rival) and rival <= longer) { drafts[end] = longer }
        }
      }
    }
  }

  best = try drafts[phrases.size]
  bounds = best.line_starts + [phrases.size]
  Arrangement {
    lines: List.filled_by(best.line_starts.size, at => {
      phrases[bounds[at]..bounds[at + 1]].map(phrase => phrase.text).join(" ")
    }),
    overflow: best.overflow,
  }
}

// A field counts only if those above it are equal.
data Draft {
  overflow: Int = 0,
  line_count: Int = 0,
  unpunctuated_ends: Int = 0,
  squared_widths: Int = 0,  // This is least when the lines are even.
  line_starts: List<Int> = [],
}

Draft is Ordered

fn Draft.none_yet() -> Draft? { none }

fn Draft.with_line(self, start: Int, width: Int, last: Phrase, layout: Layout) -> Draft {
  Draft {
    overflow: @overflow + max(width - layout.characters_per_line, 0),
    line_count: @line_count + 1,
    unpunctuated_ends: @unpunctuated_ends + if ends_clause(last.text) { 0 } else { 1 },
    squared_widths: @squared_widths + width * width,
    line_starts: @line_starts + [start],
  }
}

// Words that have to stay on one line.
data Phrase { text: Text, characters: Int, speaker: Int }

fn phrases_of(lines: [Text], layout: Layout) -> List<Phrase> {
  words = whole_words(lines)
  var phrases = List<Phrase>(), start = 0
  for at, word in words {
    if words.get(at + 1) is some(next) and must_share_a_line(word, next, layout) { continue }
    text = words[start..at + 1].map(held => held.text[..]).join(" ")
    phrases.push(Phrase { characters: character_count(text), text, speaker: word.speaker })
    start = at + 1
  }

  phrases
}

// Tells, for each phrase, whether it could be a line by itself.
fn enough_for_a_line(phrases: [Phrase]) -> List<Bool> {
  phrases.chunks_by(phrase => phrase.speaker).flat_map(turn => {
    has_word = turn.map(phrase => has_letter_or_digit(phrase.text))
    if has_word.has(true) { has_word } else { List.filled(turn.size, true) }
  })
}

// A word that's been rejoined, wherever the caption's lines were broken at its hyphens.
data WholeWord {
  text: Text,
  first_part: Str,  // up to the first of those breaks
  speaker: Int,
  ends_with_speakers_dash: Bool,
}

fn whole_words(lines: [Text]) -> List<WholeWord> {
  var whole = List<WholeWord>()
  for words in speakers.words_by_line(lines) {
    for at, word in words {
      ends_with_speakers_dash = word.speakers_dash is not none
      if at == 0
          and edit whole.last() is some(broken)
          and breaks.is_inside_word(broken.text, word.text) {
        broken.text.add(word.text)
        broken.ends_with_speakers_dash = ends_with_speakers_dash
      } else {
        whole.push(WholeWord {
          text: word.text,
          first_part: word.text,
          speaker: word.speaker,
          ends_with_speakers_dash,
        })
      }
    }
  }

  whole
}

fn must_share_a_line(word: WholeWord, next: WholeWord, layout: Layout) -> Bool {
  if word.speaker != next.speaker { return false }

  // Any other dash mustn't come to start a line, since it would look like another speaker's.
  if word.ends_with_speakers_dash or speakers.starts_with_dash(next.text) { return true }

  // A word that's been rejoined is held if either it or its first part is listed.
  breaks.awkwardness(word.text, next.text, layout) is not none
    or (next.first_part != next.text
      and breaks.awkwardness(word.text, next.first_part, layout) is not none)
}
