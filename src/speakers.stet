// Tells a caption's speakers apart, by the dashes that mark them. Lines here are the visible ones.

import unicode

// A no-break space doesn't part two of these.
pub data Word {
  text: Str,
  speaker: Int,          // how many dashes have marked a speaker, up to this word's start
  speakers_dash: Text?,  // one that it ends with, which belongs with the next word
}

pub fn words_by_line(lines: [Text]) -> List<List<Word>> {
  var found = List<List<Word>>(), so_far = "", speaker = 0
  for line in lines {
    var words = List<Word>()
    for text in line.words() {
      if not words.is_empty() { so_far.add(" ") }
      if starts_with_dash(text) and is_between_speakers(so_far) { speaker += 1 }
      so_far.add(text)
      words.push(Word { text, speaker, speakers_dash: final_speakers_dash(so_far) })
    }

    so_far.add("\n")
    found.push(words)
  }

  found
}

const dashes: List<Text> = ["-", "–", "—"]

pub fn starts_with_dash(text: Str) -> Bool { dashes.any(dash => text.starts_with(dash)) }

// Tells whether a dash would mark a new speaker. `so_far` is all of the caption that comes before
// it, with its line breaks.
fn is_between_speakers(so_far: Str) -> Bool {
  if so_far.is_empty() or so_far.ends_with("\n") { return true }

  (said, _) =
    unicode.split_suffix_where(so_far, c => c.is_space() or c is '"' | '”' | '\'' | '’' | '»')
  [".", "?", "!", "…"].any(mark => said.ends_with(mark))
    or (starts_with_dash(so_far) and ["]", ")", "♪", "♫"].any(mark => said.ends_with(mark)))
}

// Returns the last word of the caption so far, if it's just a speaker's dash.
fn final_speakers_dash(so_far: Str) -> Text? {
  if not dashes.any(dash => so_far.ends_with(dash)) { return none }
  (before, last) = unicode.split_suffix_where(so_far, c => not c.is_space())
  if dashes.has(last) and is_between_speakers(before) { "{last}" } else { none }
}
