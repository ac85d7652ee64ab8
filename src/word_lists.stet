// Finds the words that a studio has listed, on either side of a line break. A list is held as the
// set of its entries' keys.

import unicode
import ./punctuation { ends_clause, is_punctuation, may_be_apostrophe, may_close_quote }

// Two spellings of a word have the same key if they differ only in case or in how they were typed.
pub fn word_key(word: Str) -> Text {
  var key = ""
  for c in unicode.name_key(word).chars {
    key.push_char(if may_be_apostrophe(c) { '\'' } else { c })
  }

  key
}

// An entry has to reach the break, so "for," isn't the "for" in the list. On its other side there
// may be more punctuation, and beyond that another word, if a dash or an ellipsis parts the two.
pub fn listed_ending(text: Str, keys: Set<Text>) -> Str? {
  var endings = List<Str>()
  for at in boundaries(text).last_items(bound_on_characters(keys) + 1) {
    (neighbor, gap) = unicode.split_suffix_where(text[..at], c => is_punctuation(c))
    is_parted = partings.any(mark => gap.contains(mark) or text[at..].starts_with(mark))
    if neighbor.is_empty() or is_parted { endings.push(text[at..]) }
  }

  best_listed(endings, keys)
}

// This mirrors `listed_ending`, except that an apostrophe after punctuation closes a quote.
pub fn listed_opening(text: Str, keys: Set<Text>) -> Str? {
  var openings = List<Str>()
  for at in boundaries(text).first_items(bound_on_characters(keys) + 1) {
    (gap, neighbor) =
      unicode.split_prefix_where(text[at..], c => is_punctuation(c) or may_close_quote(c))
    if gap.char_list().first() is some(c) and may_close_quote(c) and not ends_clause(text[..at]) {
      continue
    }

    is_parted = partings.any(mark => gap.contains(mark) or text[..at].ends_with(mark))
    if neighbor.is_empty() or is_parted { openings.push(text[..at]) }
  }

  best_listed(openings, keys)
}

const partings: List<Text> = ["–", "—", "--", "…", "..."]

// Returns where each character starts, and where the last one ends.
fn boundaries(text: Str) -> List<Int> {
  var found: List<Int> = [0], at = 0
  for grapheme in unicode.graphemes(text) {
    at += grapheme.size
    found.push(at)
  }

  found
}

// No text of more characters than this can match an entry, since each takes at least a byte of the
// key. A loose bound only tries a few more texts in vain, and bytes needn't be counted.
fn bound_on_characters(keys: Set<Text>) -> Int { keys.map(key => key.size).max() else 0 }

// Prefers more letters, and then less punctuation. Any kind of apostrophe counts as a letter.
fn best_listed(words: [Str], keys: Set<Text>) -> Str? {
  listed = words.filter(word => not word.is_empty() and keys.has(word_key(word)))
  listed.max_by(
    word => (word.char_list().count(c => may_be_apostrophe(c) or not is_punctuation(c)), -word.size)
  )
}
