// When the characters speak.

import csv
import ./frames { Ms, Rate, Span }
import ./input { BadLine, Timed }

// One sentence or phrase. `label` is the speaker and the words, if the file has them.
pub data Utterance { start_ms: Ms, span: Span, label: Text = "" }

pub type Speech {
  pub readonly utterances: List<Utterance>,  // in order of their starts
  latest_ends: List<Int>,  // for each utterance, the latest end of it and of those before it
}

pub fn Speech.new(unsorted: [Utterance]) -> Speech {
  utterances = unsorted.sorted_by(utterance => (utterance.start_ms, utterance.span.end))
  var latest_ends = List<Int>(), latest = 0
  for utterance in utterances {
    latest = max(latest, utterance.span.end)
    latest_ends.push(latest)
  }

  Speech { utterances, latest_ends }
}

// Returns the positions of the utterances that overlap `span` or are within `distance` of it.
pub fn Speech.near(self, span: Span, distance: Int) -> List<Int> {
  var found = List<Int>()
  for at in @latest_ends.partition_point(end => end < span.start - distance)..@utterances.size {
    spoken = @utterances[at].span
    if spoken.start > span.end + distance { break }
    if spoken.overlap(span) >= -distance { found.push(at) }
  }

  found
}

const max_row_minutes = 10  // A longer row is taken for a mistyped time.

// Reads a CSV file with the columns start and end, and optionally speaker and text.
pub fn read(file: Str, rate: Rate) -> Timed<Speech> {
  var utterances = List<Utterance>(), times = List<Ms>()
  {
    table_text = with_rows_above_header_emptied(file)
    var rows = csv.named_reader(table_text, ',')
    rows.rename_columns(name => name.trim().lower_ascii())
    if not rows.names.has("start") or not rows.names.has("end") {
      fail BadLine { line: 1, problem: "expected a header with the columns start and end" }
    }

    while rows.next() {
      if not is_blank(rows.row) { utterances.push(read_row(rows, rate, edit times)) }
    }
  } catch csv.ParseError(e) {
    fail BadLine { line: e.line, problem: "{e.kind.message()}" }
  }

  Timed { content: Speech(utterances), times }
}

fn is_blank(cells: [Text]) -> Bool { cells.all(cell => cell.is_blank()) }

// csv.named_reader skips empty lines, but would take a row of blank cells for the header. So this
// reads as far as the header first. Blank rows of its size become empty lines, and aren't dropped,
// so that the lines below keep their numbers.
fn with_rows_above_header_emptied(file: Str) -> Text {
  var rows = csv.reader(file, ','), sizes = List<Int>()
  while rows.next() {
    if is_blank(rows.row) {
      sizes.push(rows.row.size)
    } else if not sizes.is_empty() and sizes.all(size => size == rows.row.size) {
      above = rows.line - 1
      return "\n".repeat(above) + file.split('\n').list()[above..].join("\n")
    } else {
      break
    }
  }

  file
}

fn read_row(row: csv.Reader, rate: Rate, edit times: List<Ms>) -> Utterance {
  start_ms = read_time(row, "start", rate)
  end_ms = read_time(row, "end", rate)
  if end_ms <= start_ms {
    fail BadLine { line: row.line, problem: "the speech has to end after it starts" }
  }

  if end_ms - start_ms > max_row_minutes * 60_000 {
    fail BadLine {
      line: row.line,
      problem: "the speech lasts more than {max_row_minutes} minutes, so check its times",
    }
  }

  var label = List<Text>()
  for column in ["speaker", "text"] {
    if row.get(column) is some(cell) and not cell.is_blank() {
      label.push(cell.words().list().join(" "))
    }
  }

  times.extend([start_ms, end_ms])
  Utterance { start_ms, span: rate.span(start_ms, end_ms), label: label.join(": ") }
}

fn read_time(row: csv.Reader, column: Str, rate: Rate) -> Ms {
  cell = row.get(column) else panic("the header has this column")
  rate.read_time(cell.trim())
    else fail BadLine { line: row.line, problem: "the {column} should be {frames.time_forms}" }
}
