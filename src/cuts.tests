import ./samples { studio }

test "cuts are read in any order and any form, with comments" {
  cuts = read("# reel 1\n00:00:08:05\n\n4  # the door\r\n00:00:06.010\n", studio().rate, [])
  expect cuts.sorted == [100, 150, 205]
  expect read("4\nfour", studio().rate, []) fails BadLine { line: 2, .. }
}

test "a caption starts on a cut or clear of it" {
  expect Cuts([100]).too_near_start(each(94, 100, 106), studio()) is none
  expect Cuts([100]).too_near_start(each(95, 99, 101, 105), studio()) == 100
}

test "a caption ends on a cut, a minimum gap before it, or clear of it" {
  expect Cuts([100]).too_near_end(each(94, 98, 99, 100, 106), studio()) is none
  expect Cuts([100]).too_near_end(each(95, 97, 101, 105), studio()) == 100
}

test "being on one cut excuses being near another" {
  expect Cuts([100, 103]).too_near_start(each(100, 103), studio()) is none
  expect Cuts([]).too_near_start(0, studio()) is none
}

test "a comment doesn't swallow the cuts of a file whose lines end in CR alone" {
  expect read("# cuts\r8\r16\r", studio().rate, []) fails BadLine {
    line: 1,
    problem: "a CR isn't followed by an LF",
  }
}

test "no cut is dropped without a word, however each line ends" (rows: List<(u8?, u8)>) {
  var file = ""
  for (second, ending) in rows {
    file.add(if second is some(time) { "{time} # shot" } else { "# reel" })
    file.add(["\n", "\r\n", "\r\r\n", "\r"][ending % 4])
  }

  cuts = read(file, studio().rate, []) catch _ {
    expect rows.any(((_, ending)) => ending % 4 == 3)
    return
  }

  expect cuts.sorted == rows.filter_map(((second, _)) => Int(try second) * 25).sorted()
}
