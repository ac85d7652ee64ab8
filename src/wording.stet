// What a viewer sees of a caption's text, how much there is to read, and whether it's spoken.

import unicode

// Returns the lines as they're shown: with no markup, invisible characters, empty lines or repeated
// spaces.
pub fn visible_lines(lines: [Text]) -> List<Text> {
  lines
    .map(line => single_spaced(without_invisibles(without_markup(line))))
    .filter(line => not line.is_empty())
}

// Counts characters as a reader does, so a letter with its tone marks is one.
pub fn character_count(text: Str) -> Int {
  unicode.graphemes(text).list().count(grapheme => not takes_no_room(grapheme))
}

// A line break counts as the space that it stands for, so moving it doesn't change the count.
pub fn characters_to_read(lines: [Text]) -> Int { character_count(lines.join(" ")) }

pub fn has_letter_or_digit(text: Str) -> Bool { text.char_list().any(c => is_letter_or_digit(c)) }

fn is_letter_or_digit(c: Char) -> Bool { unicode.is_letter(c) or unicode.is_digit(c) }

// A sound's caption has all its words in square brackets, or has a ♪ or ♫ and no words.
pub fn describes_sound(lines: [Text]) -> Bool {
  text = lines.join(" ")
  has_music = text.contains("♪") or text.contains("♫")
  if has_music and not has_letter_or_digit(text) { return true }

  var depth = 0
  for c in text.chars {
    if c == '[' { depth += 1 }
    if c == ']' { depth -= 1 }
    if depth <= 0 and is_letter_or_digit(c) { return false }
  }

  text.has('[') and depth == 0
}

// A no-break space between two words still holds them together.
fn single_spaced(line: Str) -> Text {
  line.words()
    .map(held => unicode.words(held).join("\u{a0}"))
    .filter(held => not held.is_empty())
    .join(" ")
}

// Those that join several emoji into one are kept.
fn without_invisibles(line: Str) -> Text {
  var shown = ""
  for grapheme in unicode.graphemes(line) {
    var bare = ""
    for c in grapheme.chars {
      if not unicode.is_default_ignorable(c) { bare.push_char(c) }
    }

    shown.add(if unicode.grapheme_count(bare) > 1 { grapheme } else { bare })
  }

  shown
}

// A mark is a grapheme by itself if an invisible character was typed between it and its letter.
fn takes_no_room(grapheme: Str) -> Bool {
  grapheme.char_list()
    .all(c => unicode.is_default_ignorable(c) or unicode.category(c) is :nonspacing_mark)
}

fn without_markup(line: Str) -> Text {
  var shown = "", rest = line
  while rest.find_in(markup_openers) is some(at) {
    shown.add(rest[..at])
    if after_markup(rest[at..]) is some(after) {
      rest = after
    } else {
      shown.add(rest[at..at + 1])
      rest = rest[at + 1..]
    }
  }

  shown + rest
}

const markup_openers = ascii_set("<\{")

// If `text` begins with a tag such as <i>, </font> or {\an8}, returns what follows it.
fn after_markup(text: Str) -> Str? {
  if text.starts_with(`{\`) { return text.cut('}').1 }

  (tag, after) = (try text.strip_prefix("<")).cut('>')
  name = tag.trim_prefix("/").cut(' ').0.lower_ascii()
  if name is "i" | "b" | "u" | "s" | "font" { after } else { none }
}
