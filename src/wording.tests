import unicode

test "a Yoruba letter with a dot and a tone mark is one character" {
  expect character_count(each("e\u{323}\u{301}", "e\u{301}\u{323}", "\u{1eb9}\u{301}")) == 1
  expect character_count("Ẹ káàárọ̀, ọ̀rẹ́ mi!") == 17
  expect character_count(unicode.nfd("Ẹ káàárọ̀, ọ̀rẹ́ mi!")) == 17
}

test "Hausa's hooked letters and marked vowels are one character each" {
  expect character_count("Ɗan ƙarami ya ɓoye") == 18
  expect character_count("a\u{304}\u{300}r\u{303}") == 2
}

table Letter | text: Str {
  plain      | "a"
  nasal      | "N"
  dotted     | "\u{1ecd}"
  hooked     | "\u{199}"
}

table Mark | text: Str {
  high     | "\u{301}"
  low      | "\u{300}"
  mid      | "\u{304}"
  dot      | "\u{323}"
  bar      | "\u{329}"
}

test "marks never add to the count" (letters: List<(Letter, List<Mark>)>) {
  var text = ""
  for (letter, marks) in letters {
    text.add(letter.text)
    for mark in marks { text.add(mark.text) }
  }

  expect character_count(text) == letters.size
  expect character_count(unicode.nfc(text)) == letters.size
}

test "an invisible character doesn't part a letter from its mark" {
  invisible = each("\u{200b}", "\u{200d}", "\u{200e}", "\u{ad}", "\u{2060}", "\u{feff}")
  expect character_count("o{invisible}\u{323}{invisible}\u{300}") == 1
}

test "markup, extra spaces and invisible characters aren't read" {
  expect visible_lines([`{\an8}<I>Look</I>  <font color="red">out!</font> `, "<i></i>"])
    == ["Look out!"]
  expect visible_lines([`2 < 3 > 1 {so} <i`]) == [`2 < 3 > 1 {so} <i`]
  expect character_count("\u{200e}a\u{200b}b") == 2
  expect characters_to_read(visible_lines(["<i>e</i>\u{301}"])) == 1
}

test "a joined emoji stays one character, and a no-break space stays between its words" {
  expect characters_to_read(visible_lines(["\u{1f469}\u{200d}\u{1f467}"])) == 1
  expect visible_lines(["\u{a0}Mr.\u{a0}\u{a0}Bello \u{a0}ran"]) == ["Mr.\u{a0}Bello ran"]
}

test "a line break counts as a space" { expect characters_to_read(["Look", "out!"]) == 9 }

test "no text makes the count panic" (lines: List<Text>) {
  expect characters_to_read(visible_lines(lines)) >= 0
}
