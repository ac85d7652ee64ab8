// The helpers for the tests in end_to_end/, which run the real main on a simulated machine. Their
// times are in milliseconds.

import json { Json }
import server/scenarios { CommandResult, run_command, write_file }

const example = embed "../example/"

// Runs a scene on a machine that has the files in example/.
pub fn with_example(scene: fn()) {
  scenarios.run(main, autostart: false, () => {
    for (name, bytes) in example { write_file("./{name}", bytes) }
    scene()
  })
}

// Puts an episode with no cuts beside the example's limits. Its captions are in a.srt.
pub fn with_episode(captions: Str, heard: [(Int, Int)], scene: fn()) {
  rows = heard.map(((start, end)) => "\"{frames.clock(start)}\",\"{frames.clock(end)}\"\n")
  with_example(() => {
    write_file("a.srt", captions)
    write_file("speech.csv", "start,end\n{rows.join("")}")
    write_file("cuts.txt", "")
    scene()
  })
}

// Returns a SubRip file. Captions past the last of the texts say hello.
pub fn subtitles(times: [(Int, Int)], texts: [Text] = []) -> Text {
  var file = ""
  for at, (start, end) in times {
    text = texts.get(at) else "Hello!"
    file.add("{at + 1}\n{frames.clock(start)} --> {frames.clock(end)}\n{text}\n\n")
  }

  file
}

pub fn later(times: [Int], ms: Int) -> List<Int> { times.map(time => time + ms) }

pub fn lasting(ms: Int, starts: [Int]) -> List<(Int, Int)> {
  starts.map(start => (start, start + ms))
}

// Returns the times of lines of speech that each last for 1.8 seconds.
pub fn spoken_from(starts: [Int]) -> List<(Int, Int)> { lasting(1800, starts) }

// Sets one of the limits that `check` goes by, unless it's given other choices.
pub fn set_limit(name: Str, value: Int) { put_in_limits(["en", "ages", "4-6", name], value) }

pub fn set_lists(no_break_after: List<Text>, no_break_before: List<Text>, language: Str = "en") {
  put_in_limits([language, "no_break_after"], no_break_after)
  put_in_limits([language, "no_break_before"], no_break_before)
}

fn put_in_limits<T: Json>(path: [Str], value: T) {
  file = scenarios.read_file("limits.json") else panic("it's in the example")
  var tree = json.parse(file).tree()
  expect tree.put_at(path, json.parse(json.encode(value)).tree())
  write_file("limits.json", json.encode(tree))
}

pub fn check(captions: Str, choices: Str = "--language en --age 4-6 --fps 25") -> CommandResult {
  run_command("{captions} --speech speech.csv --cuts cuts.txt --limits limits.json {choices}")
}

pub fn refusal(message: Str) -> CommandResult {
  CommandResult { exit_code: 2, stderr: "subcheck: {message}\n" }
}

pub const about_cuts =
  "Cuts are times, not frame numbers, counted from the same zero as the captions"

pub fn stray_cut(line: Int) -> CommandResult {
  refusal(
    "cuts.txt: line {line}: the cut is more than 30 minutes outside the episode. {about_cuts}"
  )
}

pub fn warning(count: Int) -> Text {
  "subcheck: findings that retiming leaves: {count}. Run without --retimed to see them.\n"
}

// These are uneven, so that a wrong shift lines few captions up with speech.
pub const cue_times: List<Int> = [
  4000, 8200, 14_800, 19_800, 27_600, 32_200, 41_200, 46_600, 53_600, 58_000,
  66_200, 72_400, 77_200, 84_600, 90_400, 99_000, 104_200, 111_000, 120_400, 126_400,
]

pub const dialog: List<Text> = [
  "Good morning!",
  "Hello, my friend Tola!",
  "Where is it?",
  "Up in that tree.",
  "Can you reach?",
  "Not yet.",
]
