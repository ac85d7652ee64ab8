import ./samples { span, studio }

test "utterances are read in order, with whatever labels they have" {
  file = "\u{feff}Speaker, Start,End,Text\nTola,4,00:00:05:00,\"Wait, Musa!\"\n,1.01, 2,\n"
  expect read(file, studio().rate).content.utterances == [
    Utterance { start_ms: 1010, span: span(25, 50) },
    Utterance { start_ms: 4000, span: span(100, 125), label: "Tola: Wait, Musa!" },
  ]
}

test "a mistake is reported with its line" {
  rate = studio().rate
  expect read(each("", "1,2\n", "start,stop\n"), rate) fails BadLine { line: 1, .. }
  expect read(
    "start,end\n1,2\n{each("3,3", "3,soon", "3", "00:00:03,000,4")}\n",
    rate,
  ) fails BadLine { line: 3, .. }
}

test "near finds what a plain search does" (times: List<(u8, u8)>, start: u8, distance: u8) {
  speech = Speech(times.map(((first, length)) => Utterance {
    start_ms: Int(first) * 40,
    span: span(first, Int(first) + length + 1),
  }))

  var expected = List<Int>()
  for at, utterance in speech.utterances {
    if utterance.span.end + distance >= start
        and utterance.span.start - distance <= Int(start) + 9 {
      expected.push(at)
    }
  }

  expect speech.near(span(start, Int(start) + 9), distance) == expected
}

// A row's start, and how many milliseconds it lasts beyond 0, 10 or 20 minutes.
data Row { start_ms: u16, tens_of_minutes: Tens, extra_ms: i8 }
type Tens = Int where 0 <= it <= 2

test "the first row that doesn't last from a millisecond to 10 minutes is refused, at any rate" (
  rate: Rate,
  rows: List<Row>,
) {
  lengths = rows.map(row => row.tens_of_minutes * 600_000 + Int(row.extra_ms))
  var file = "start,end\n"
  for at, row in rows {
    start_ms = 1000 + Int(row.start_ms)
    file.add("\"{frames.clock(start_ms)}\",\"{frames.clock(start_ms + lengths[at])}\"\n")
  }

  bad_row = lengths.find_where(ms => not (1 <= ms <= 600_000))
  speech = read(file, rate) catch e {
    expect e.line - 2 == bad_row
    return
  }

  expect bad_row is none and speech.content.utterances.size == rows.size
}
