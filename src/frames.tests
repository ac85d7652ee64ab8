const pal = Rate { nominal: 25 }
const film = Rate { nominal: 24, is_pulled_down: true }

test "frame rates" {
  expect Rate.read("25") == pal
  expect Rate.read("23.976") == film
  expect Rate.read(each("", "0", "-25", "121", "25.5", "fast")) is none
}

test "each form of a time" {
  expect pal.read_time(each("00:01:02,520", "0:01:02.52", "62.52", "00:01:02:13")) == 62_520
  expect pal.read_time("7") == 7000
  expect pal.read_time("1.999600") == 2000
  expect pal.read_time("99:59:59,999") == 359_999_999
}

test "a timecode counts frames, so it runs slow at a pulled-down rate" {
  expect film.read_time("01:00:00:00") == 3_603_600
}

test "what isn't a time is refused" {
  expect pal.read_time(each("", "-1", "1.", "1.x", "1,5", "01:02", "00:60:00", "00:00:60")) is none
  expect pal.read_time(each("00:00:01:25", "00:00:01;02", "100:00:00", "9223372036854775807"))
    is none
}

test "times go to the nearest frame" {
  expect pal.span(1019, 1020) == Span { start: 25, end: 26 }
  expect pal.span(1000, 1001) == Span { start: 25, end: 26 }
  expect film.clock(100) == "00:00:04,171"
  expect film.first_frame_from(4171) == 100
  expect pal.first_frame_from(-50) == -1
}

test "a frame's clock time reads back as that frame" (rate: Rate, frame: u16) {
  expect read_clock(rate.clock(frame)) is some(ms) and rate.nearest_frame(ms) == frame
}

test "no text makes the reader panic" (rate: Rate, text: Text) { _ = rate.read_time(text) }
