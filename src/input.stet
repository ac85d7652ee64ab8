// What the readers of the input files have in common.

// A mistake in an input file. Lines are numbered from 1.
pub data BadLine { line: Int, problem: Text }

pub fn lines_of(file: Str) -> List<Str> { file.trim_prefix("\u{feff}").lines() }
