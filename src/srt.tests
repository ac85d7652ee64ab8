const pal = Rate { nominal: 25 }

test "captions are read in screen order, whatever the line endings" {
  file = """
    2
    00:00:03,000 --> 00:00:04,010
    <i>Two</i>
    lines


    1
    00:00:01,000 --> 00:00:02,000
    One
    """
  expect read(each(file, "\u{feff}{file.replace("\n", "\r\n")}\r\n\r\n"), pal).content == [
    Caption { number: 1, span: Span { start: 25, end: 50 }, lines: ["One"] },
    Caption { number: 2, span: Span { start: 75, end: 100 }, lines: ["<i>Two</i>", "lines"] },
  ]
}

test "a time may have a full stop in place of its comma" {
  expect read("1\n00:00:01.000 --> 00:00:02.040\nHi", pal).content[0].span
    == Span { start: 25, end: 51 }
}

expect read("", pal).content.is_empty()

test "a mistake is reported with its line" {
  times = "00:00:01,000 --> 00:00:02,000"
  expect read("\nWEBVTT", pal) fails BadLine { line: 2, problem: "expected a caption's number" }
  expect read(each("1", "1\n1 --> 2\nHi"), pal) fails BadLine { line: 2, .. }
  expect read("1\n00:00:02,000 --> 00:00:02,000\nHi", pal) fails BadLine { line: 2, .. }
  expect read("1\n{times}\n<i></i>", pal) fails BadLine {
    line: 1,
    problem: "the caption has no text",
  }

  expect read("1\n{times}\nHi\rHo", pal) fails BadLine { line: 3, .. }
  expect read("1\n{times}\nHi\n2\n{times}\nHo", pal) fails BadLine { line: 5, .. }
}

test "no text makes the reader panic" (before: Text, after: Text) {
  _ = read("{before}1\n00:00:01,000 --> 00:00:02,000{after}", pal) catch _ { return }
}

test "what's written reads back, at any frame rate" (rate: Rate, start: u16, length: u8) {
  span = Span { start, end: Int(start) + length + 1 }
  captions = [Caption { number: 7, span, lines: ["<i>Ẹ káàárọ̀</i>", " ɓoye "] }]
  expect read(write(captions, rate), rate).content == captions
}

test "a number that's used twice is refused" {
  file = "1\n00:00:01,000 --> 00:00:02,000\nHi\n\n01\n00:00:05,000 --> 00:00:06,000\nHo\n"
  expect read(file, pal) fails BadLine {
    line: 5,
    problem: "line 1 already has caption 1, so give this one a number of its own",
  }
}

const one_second = "00:00:01,000 --> 00:00:02,000"

test "a position is written back as it was, one space after the times" (numbers: [u64; 4]) {
  [x1, x2, y1, y2] = numbers
  more = each("", "0", "9".repeat(30))
  position = "X1:{more}{x1} X2:{x2}{each(" ", "  ")}Y1:{y1} Y2:{more}{y2}"
  file = "1\n{one_second}{each(" ", "  ", "\t")}{position}{each("", " ", "\r")}\nHi\n"
  expect write(read(file, pal).content, pal) == "1\n{one_second} {position}\nHi\n\n"
}

test "any other text after the times is refused" {
  (good, bad) = each(
    (" X1", "X1"),
    (" X1", " at X1"),
    (" X1:40", ""),
    (" Y2:50", ""),
    (":50", ":50 Y3:1"),
    (":50", ":50px"),
    (":600 ", ":600"),
    (":600", ":"),
    (":600", ": 600"),
    (":600", ":-600"),
    (":600", ":6.5"),
    (":600", ":٦"),
    ("X2", "x2"),
    ("X2:600 Y1:20", "Y1:20 X2:600"),
  )
  position = " X1:40 X2:600 Y1:20 Y2:50".replace(good, bad)
  expect read("1\n{one_second}{position}\nHi\n", pal) fails BadLine { line: 2, .. }
}

test "a caption with a position isn't taken for more text of the one before" {
  file = "1\n{one_second}\nHi\n2\n{one_second} X1:40 X2:600 Y1:20 Y2:50\nHo\n"
  expect read(file, pal) fails BadLine {
    line: 5,
    problem: "expected a blank line before this caption",
  }
}
