import ./samples { span, studio }

test "utterances are read in order, with whatever labels they have" {
  file = "\u{feff}Speaker, Start,End,Text\nTola,4,00:00:05:00,\"Wait, Musa!\"\n,1.01, 2,\n"
  expect read(file, studio().rate).content.utterances == [
    Utterance { start_ms: 1010, span: span(25, 50) },
    Utterance { start_ms: 4000, span: span(100, 125), label: "Tola: Wait, Musa!" },
  ]
}

test "a mistake is reported with its line" {
  rate = studio().rate
  expect read(each("", "1,2\n", "start,stop\n"), rate) fails BadLine { line: 1, .. }
  expect read(
    "start,end\n1,2\n{each("3,3", "3,soon", "3", "00:00:03,000,4")}\n",
    rate,
  ) fails BadLine { line: 3, .. }
}

test "near finds what a plain search does" (times: List<(u8, u8)>, start: u8, distance: u8) {
  speech = Speech(times.map(((first, length)) => Utterance {
    start_ms: Int(first) * 40,
    span: span(first, Int(first) + length + 1),
  }))

  var expected = List<Int>()
  for at, utterance in speech.utterances {
    if utterance.span.end + distance >= start
        and utterance.span.start - distance <= Int(start) + 9 {
      expected.push(at)
    }
  }

  expect speech.near(span(start, Int(start) + 9), distance) == expected
}

// A row's start, and how many milliseconds it lasts beyond 0, 10 or 20 minutes.
data Row { start_ms: u16, tens_of_minutes: Tens, extra_ms: i8 }
type Tens = Int where 0 <= it <= 2

test "the first row that doesn't last from a millisecond to 10 minutes is refused, at any rate" (
  rate: Rate,
  rows: List<Row>,
) {
  lengths = rows.map(row => row.tens_of_minutes * 600_000 + Int(row.extra_ms))
  var file = "start,end\n"
  for at, row in rows {
    start_ms = 1000 + Int(row.start_ms)
    file.add("\"{frames.clock(start_ms)}\",\"{frames.clock(start_ms + lengths[at])}\"\n")
  }

  bad_row = lengths.find_where(ms => not (1 <= ms <= 600_000))
  speech = read(file, rate) catch e {
    expect e.line - 2 == bad_row
    return
  }

  expect bad_row is none and speech.content.utterances.size == rows.size
}

table Blank | text: Str {
  empty     | ""
  spaces    | " \t"
  quoted    | `""`
  no_break  | "\u{a0}"
}

test "a blank row anywhere is read as an empty line is, and counts as a line" (
  blanks: List<(u8, Blank, Blank)>,
) {
  var lines: List<Text> = ["speaker,start,end", "Tola,1,2", ",3,4", each("Musa,5,6", "Musa,,")]
  var emptied = copy lines
  for (place, first, others) in blanks {
    at = Int(place) % (lines.size + 1)
    lines.insert(at, "{first.text},{others.text},{others.text}")
    emptied.insert(at, "")
  }

  (mark, ending) = each(("", "\n"), ("\u{feff}", "\r\n"))
  expected = read(emptied.join("\n"), studio().rate) catch e {
    expect read(mark + lines.join(ending), studio().rate) fails BadLine { line: e.line, .. }
    expect lines[e.line - 1] == "Musa,,"
    return
  }

  expect read(mark + lines.join(ending), studio().rate) == expected
}

test "a blank row with more or fewer cells than the header is refused" {
  row = each(" ", ",", ",,,")
  expect read("start,end,text\n1,2,Hi\n{row}\n", studio().rate) fails BadLine { line: 3, .. }
  expect read("{row}\nstart,end,text\n1,2,Hi\n", studio().rate) fails BadLine { line: 1, .. }
  expect read("{row}\n", studio().rate) fails BadLine { line: 1, .. }
}
