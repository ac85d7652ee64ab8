// Captions, and the SubRip (.srt) files that hold them.

import ./frames { Ms, Rate, Span }
import ./input { BadLine, Timed }
import ./wording

// `number` is the caption's label in its file, and `lines` is its text as written, with any markup.
// `position` is where it goes on the screen, which is only kept to be written again.
pub data Caption { number: Int, span: Span, lines: List<Text>, position: Text? = none }

// Returns the captions in the order that they appear on screen.
pub fn read(file: Str, rate: Rate) -> Timed<List<Caption>> {
  // The report's "caption 2" names just one of them.
  claim if succeeds {
    every caption in result.content {
      result.content.count(other => other.number == caption.number) == 1
    }
  }

  lines = input.lines_of(file)
  var captions = List<Caption>(), times = List<Ms>(), first = 0
  var line_of = Map<Int, Int>()  // by a caption's number
  while first < lines.size {
    invariant every caption in captions {
      line_of.has(caption.number) and captions.count(other => other.number == caption.number) == 1
    }

    size = lines[first..].find_where(line => line.is_blank()) else (lines.size - first)
    if size > 0 {
      caption = read_caption(lines[first..first + size], first + 1, rate, edit times)
      if line_of.get(caption.number) is some(earlier) {
        fail BadLine {
          line: first + 1,
          problem: "line {earlier} already has caption {caption.number}, so give this one a number of its own",
        }
      }

      line_of[caption.number] = first + 1
      captions.push(caption)
    }

    first += size + 1
  }

  captions.sort_by(caption => (caption.span.start, caption.span.end))
  Timed { content: captions, times }
}

pub fn write(captions: [Caption], rate: Rate) -> Text {
  claim result.bytes == captions.flat_map(caption => write_caption(caption, rate).bytes)

  var file = ""
  for caption in captions { file.add(write_caption(caption, rate)) }
  file
}

fn write_caption(caption: Caption, rate: Rate) -> Text {
  claim match caption.position {
    none => result.starts_with("{caption.number}\n{rate.range(caption.span)}\n")
    some(position) =>
      result.starts_with("{caption.number}\n{rate.range(caption.span)} {position}\n")
  }

  after_times = if caption.position is some(position) { " {position}" } else { "" }
  "{caption.number}\n{rate.range(caption.span)}{after_times}\n{caption.lines.join("\n")}\n\n"
}

fn read_caption(block: [Str], line: Int, rate: Rate, edit times: List<Ms>) -> Caption {
  number = block[0].trim().parse_digits(10)
    else fail BadLine { line, problem: "expected a caption's number" }
  TimesLine { start, end, position } = read_times_line(block.get(1) else "") else fail BadLine {
    line: line + 1,
    problem: "expected times such as 00:00:01,000 --> 00:00:03,500",
  }

  if end <= start {
    fail BadLine { line: line + 1, problem: "the caption has to end after it starts" }
  }

  var lines = List<Text>()
  for at, text in block[2..] {
    if read_times_line(text) is not none {
      fail BadLine { line: line + 2 + at, problem: "expected a blank line before this caption" }
    }

    lines.push(text)
  }

  if wording.visible_lines(lines).is_empty() {
    fail BadLine { line, problem: "the caption has no text" }
  }

  times.extend([start, end])
  Caption { number, span: rate.span(start, end), lines, position }
}

// The line below a caption's number.
data TimesLine { start: Ms, end: Ms, position: Text? }

fn read_times_line(line: Str) -> TimesLine? {
  (start, after_arrow) = line.cut_text("-->")
  rest = (try after_arrow).trim()
  end = try rest.words().first()
  position = rest[end.size..].trim()
  if not position.is_empty() and not is_position(position) { return none }
  TimesLine {
    start: try frames.read_clock(start.trim()),
    end: try frames.read_clock(end),
    position: if position.is_empty() { none } else { "{position}" },
  }
}

// Tells whether the text has the form X1:40 X2:600 Y1:20 Y2:50.
fn is_position(text: Str) -> Bool {
  fields = text.words().map(field => field.cut(':'))
  fields.map(((name, _)) => name) == ["X1", "X2", "Y1", "Y2"] and fields.all(((_, value)) => {
    value is some(digits) and not digits.is_empty() and digits.bytes.all(byte => byte.is_digit())
  })
}
