// Finds what's wrong with a caption's lines and their breaks. Lines here are the visible ones.

import unicode
import ./limits { Layout }
import ./punctuation { ends_clause }
import ./speakers { Word }
import ./word_lists { listed_ending, listed_opening }
import ./wording { character_count }

// Lines are numbered from 1, and an awkward break comes at the end of its line.
pub type Flaw =
  | too_many_lines(count: Int)
  | long_line(line: Int, characters: Int)
  | awkward_break(line: Int, Awkwardness)

pub type Awkwardness = after_word(Text) | before_word(Text) | inside_word

pub fn flaws(lines: [Text], layout: Layout) -> List<Flaw> {
  // The words matter only at a break.
  words: List<List<Word>> = if lines.size > 1 { speakers.words_by_line(lines) } else { [] }
  var found = List<Flaw>()
  if lines.size > layout.max_lines { found.push(:too_many_lines(lines.size)) }
  for at, line in lines {
    characters = character_count(line)
    if characters > layout.characters_per_line { found.push(:long_line(at + 1, characters)) }
    next = words.get(at + 1) else continue
    (last, first) = (words[at][words[at].size - 1], next[0])
    if first.speaker != last.speaker { continue }
    if last.speakers_dash is some(dash) {
      found.push(:awkward_break(at + 1, :after_word(dash)))
    } else if awkwardness(last.text, first.text, layout) is some(reason) {
      found.push(:awkward_break(at + 1, reason))
    }
  }

  found
}

// Says what would be wrong with a line break between the words at which two texts meet.
pub fn awkwardness(before: Str, after: Str, layout: Layout) -> Awkwardness? {
  last = unicode.words(before).last() else panic("a visible line has a word")
  first = unicode.words(after).first() else panic("a visible line has a word")
  if is_inside_word(last, first) { return :inside_word }
  if listed_ending(last, layout.no_break_after) is some(word) { return :after_word(word) }
  if ends_clause(last) { return none }
  :before_word(try listed_opening(first, layout.no_break_before))
}

// Tells whether a break between two texts would come between a word's hyphen and a letter.
pub fn is_inside_word(before: Str, after: Str) -> Bool {
  stem = before.strip_suffix("-") else return false
  (_, last) = unicode.split_suffix_where(stem, c => not c.is_space())
  not ends_clause(last) and after.char_list().first() is some(c) and unicode.is_letter(c)
}
