// What the readers of the input files have in common.

import ./frames { Ms }

// A mistake in an input file. Lines are numbered from 1.
pub data BadLine { line: Int, problem: Text }

// What a file holds, and every start and end in it as it was written, before it's taken to a frame.
pub data Timed<T> { content: T, times: List<Ms> }

// A CR within a line is refused, since what follows it was meant as another line.
pub fn lines_of(file: Str) -> List<Str> {
  lines = file.trim_prefix("\u{feff}").lines()
  if lines.find_where(line => line.trim().has('\r')) is some(at) {
    fail BadLine { line: at + 1, problem: "a CR isn't followed by an LF" }
  }

  lines
}
