const pal = Rate { nominal: 25 }

test "captions are read in screen order, whatever the line endings" {
  file = """
    2
    00:00:03,000 --> 00:00:04,010
    <i>Two</i>
    lines


    1
    00:00:01,000 --> 00:00:02,000
    One
    """
  expect read(each(file, "\u{feff}{file.replace("\n", "\r\n")}\r\n\r\n"), pal).content == [
    Caption { number: 1, span: Span { start: 25, end: 50 }, lines: ["One"] },
    Caption { number: 2, span: Span { start: 75, end: 100 }, lines: ["<i>Two</i>", "lines"] },
  ]
}

expect read("", pal).content.is_empty()

test "a mistake is reported with its line" {
  times = "00:00:01,000 --> 00:00:02,000"
  expect read("\nWEBVTT", pal) fails BadLine { line: 2, problem: "expected a caption's number" }
  expect read(each("1", "1\n1 --> 2\nHi"), pal) fails BadLine { line: 2, .. }
  expect read("1\n00:00:02,000 --> 00:00:02,000\nHi", pal) fails BadLine { line: 2, .. }
  expect read("1\n{times}\n<i></i>", pal) fails BadLine {
    line: 1,
    problem: "the caption has no text",
  }

  expect read("1\n{times}\nHi\rHo", pal) fails BadLine { line: 3, .. }
  expect read("1\n{times}\nHi\n2\n{times}\nHo", pal) fails BadLine { line: 5, .. }
}

test "no text makes the reader panic" (before: Text, after: Text) {
  _ = read("{before}1\n00:00:01,000 --> 00:00:02,000{after}", pal) catch _ { return }
}

test "what's written reads back, at any frame rate" (rate: Rate, start: u16, length: u8) {
  span = Span { start, end: Int(start) + length + 1 }
  captions = [Caption { number: 7, span, lines: ["<i>Ẹ káàárọ̀</i>", " ɓoye "] }]
  expect read(write(captions, rate), rate).content == captions
}

test "a number that's used twice is refused" {
  file = "1\n00:00:01,000 --> 00:00:02,000\nHi\n\n01\n00:00:05,000 --> 00:00:06,000\nHo\n"
  expect read(file, pal) fails BadLine {
    line: 5,
    problem: "line 1 already has caption 1, so give this one a number of its own",
  }
}
