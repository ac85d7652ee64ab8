import ./samples { span, studio }

test "utterances are read in order, with whatever labels they have" {
  file = "\u{feff}Speaker, Start,End,Text\nTola,4,00:00:05:00,\"Wait, Musa!\"\n,1.01, 2,\n"
  expect read(file, studio().rate).utterances == [
    Utterance { start_ms: 1010, span: span(25, 50) },
    Utterance { start_ms: 4000, span: span(100, 125), label: "Tola: Wait, Musa!" },
  ]
}

test "a mistake is reported with its line" {
  rate = studio().rate
  expect read(each("", "1,2\n", "start,stop\n"), rate) fails BadLine { line: 1, .. }
  expect read(
    "start,end\n1,2\n{each("3,3", "3,soon", "3", "00:00:03,000,4")}\n",
    rate,
  ) fails BadLine { line: 3, .. }
}

test "near finds what a plain search does" (times: List<(u8, u8)>, start: u8, distance: u8) {
  speech = Speech(times.map(((first, length)) => Utterance {
    start_ms: Int(first) * 40,
    span: span(first, Int(first) + length + 1),
  }))

  var expected = List<Int>()
  for at, utterance in speech.utterances {
    if utterance.span.end + distance >= start
        and utterance.span.start - distance <= Int(start) + 9 {
      expected.push(at)
    }
  }

  expect speech.near(span(start, Int(start) + 9), distance) == expected
}
