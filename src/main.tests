// These tests run the real main on a simulated machine. Their times are in milliseconds.
import json { Json }
import random
import server/scenarios { CommandResult, run_command, write_file }

const example = embed "../example/"

pub fn with_example(scene: fn()) {
  scenarios.run(main, autostart: false, () => {
    for (name, bytes) in example { write_file("./{name}", bytes) }
    scene()
  })
}

// Puts an episode with no cuts beside the example's limits. Its captions are in a.srt.
pub fn with_episode(captions: Str, heard: [(Int, Int)], scene: fn()) {
  rows = heard.map(((start, end)) => "\"{frames.clock(start)}\",\"{frames.clock(end)}\"\n")
  with_example(() => {
    write_file("a.srt", captions)
    write_file("speech.csv", "start,end\n{rows.join("")}")
    write_file("cuts.txt", "")
    scene()
  })
}

// Returns a SubRip file. Captions past the last of the texts say hello.
pub fn subtitles(times: [(Int, Int)], texts: [Text] = []) -> Text {
  var file = ""
  for at, (start, end) in times {
    text = texts.get(at) else "Hello!"
    file.add("{at + 1}\n{frames.clock(start)} --> {frames.clock(end)}\n{text}\n\n")
  }

  file
}

pub fn later(times: [Int], ms: Int) -> List<Int> { times.map(time => time + ms) }

pub fn lasting(ms: Int, starts: [Int]) -> List<(Int, Int)> {
  starts.map(start => (start, start + ms))
}

// Returns the times of lines of speech that each last for 1.8 seconds.
pub fn spoken_from(starts: [Int]) -> List<(Int, Int)> { lasting(1800, starts) }

// Sets one of the limits that `check` goes by, unless it's given other choices.
pub fn set_limit(name: Str, value: Int) { put_in_limits(["en", "ages", "4-6", name], value) }

pub fn set_lists(no_break_after: List<Text>, no_break_before: List<Text>, language: Str = "en") {
  put_in_limits([language, "no_break_after"], no_break_after)
  put_in_limits([language, "no_break_before"], no_break_before)
}

fn put_in_limits<T: Json>(path: [Str], value: T) {
  file = scenarios.read_file("limits.json") else panic("it's in the example")
  var tree = json.parse(file).tree()
  expect tree.put_at(path, json.parse(json.encode(value)).tree())
  write_file("limits.json", json.encode(tree))
}

pub fn check(captions: Str, choices: Str = "--language en --age 4-6 --fps 25") -> CommandResult {
  run_command("{captions} --speech speech.csv --cuts cuts.txt --limits limits.json {choices}")
}

test "the whole report on the English example" with scenarios {
  with_example(() => {
    expect check("en.srt") == CommandResult {
      exit_code: 1,
      stdout: """
        Caption 1, 00:00:01,000 --> 00:00:03,000: Good morning, my friend!
          Rushed: reading 24 characters at 10 a second takes 60 frames, and it has 50.
            Caption 2 could spare 13 frames by itself.
            Retiming suffices: see the suggested timings

        Caption 2, 00:00:03,080 --> 00:00:06,000: Hello, Tola!
          Lingers: it stays 10 frames too long after its speech.
            Retiming suffices: see the suggested timings

        Caption 3, 00:00:08,120 --> 00:00:10,600: Where is the / red ball?
          Near a cut: it starts 3 frames after the cut at 00:00:08,000.
            Retiming suffices: see the suggested timings
          Awkward break: line 1 ends with "the".
            Only the breaks must move: Where is the red ball?

        Caption 4, 00:00:12,000 --> 00:00:14,000: I think it must have rolled / under that big mango tree!
          Rushed: reading 54 characters at 10 a second takes 135 frames, and it has 50.
            No neighbor is in its way.
            Needs fewer words: cut 22 characters from caption 4, and check again

        Speech, 00:00:17,000 --> 00:00:18,200: Tola
          Uncaptioned speech: it has no caption.
            Needs an editor: retiming can't supply the words, so add a caption

        Caption 5, 00:00:20,000 --> 00:00:23,600: Let's go home.
          Early: it appears 19 frames before the allowed lead on its speech at 00:00:21,000.
            Retiming suffices: see the suggested timings

        Suggested timings, to be applied together:
          Caption 1: 00:00:00,760 --> 00:00:03,160, frames 19 to 79 (start -6, end +4)
          Caption 2: 00:00:03,240 --> 00:00:05,600, frames 81 to 140 (start +4, end -10)
          Caption 3: 00:00:08,000 --> 00:00:10,600, frames 200 to 265 (start -3)
          Caption 4: 00:00:11,760 --> 00:00:14,960, frames 294 to 374 (start -6, end +24)
          Caption 5: 00:00:20,760 --> 00:00:23,600, frames 519 to 590 (start +19)

        7 findings in 5 captions: 4 need only retiming, 1 needs fewer words, 1 needs new line breaks, 1 needs an editor.

        """,
    }
  })
}

test "each language and age group has its own limits" with scenarios {
  with_example(() => {
    yoruba = check("yo.srt", "--language yo --age 4-6 --fps 25").stdout
    expect yoruba.contains("reading 47 characters at 9 a second takes 131 frames")
    expect yoruba.contains(`line 2 starts with "náà"`)
    hausa = check("ha.srt", "--language ha --age 7-9 --fps 25").stdout
    expect hausa.contains("reading 58 characters at 12.5 a second takes 116 frames")
  })
}

test "--retimed changes only times, and leaves only what retiming can't mend" with scenarios {
  with_example(() => {
    retimed = check("en.srt --retimed")
    expect retimed.exit_code == 0
    expect retimed.stdout.ends_with("5\n00:00:20,760 --> 00:00:23,600\n<i>Let's go home.</i>\n\n")

    write_file("retimed.srt", retimed.stdout)
    expect check("retimed.srt").stdout.ends_with(
      "3 findings in 5 captions: 1 needs fewer words, 1 needs new line breaks, 1 needs an editor.\n"
    )
    expect check("retimed.srt --retimed") == retimed
  })
}

test "sound subtitles exit with 0" with scenarios {
  with_episode(subtitles([(1000, 3000)]), [(1000, 3000)], () => {
    expect check("a.srt") == CommandResult { stdout: "No findings in 1 caption.\n" }
  })
}

test "a caption can't send escape codes to the terminal" with scenarios {
  with_example(() => {
    write_file("a.srt", subtitles([(1000, 1100)], ["Hi\u{1b}[2J"]))
    report = check("a.srt").stdout
    expect report.contains("[2J") and not report.contains("\u{1b}")
  })
}

pub fn refusal(message: Str) -> CommandResult {
  CommandResult { exit_code: 2, stderr: "subcheck: {message}\n" }
}

test "bad input exits with 2, and says where it is" with scenarios {
  with_example(() => {
    expect check("none.srt") == refusal("none.srt: no such file or folder")
    expect check("cuts.txt") == refusal("cuts.txt: line 1: expected a caption's number")
    expect check("en.srt", "--language fr --age 4-6 --fps 25")
      == refusal(`limits.json: there is no language "fr", only: en, yo, ha`)
    expect check("en.srt", "--language en --age 4-6 --fps 0").exit_code == 2
    expect check("en.srt", "").exit_code == 2

    write_file("speech.csv", "start,end\n3,1\n")
    expect check("en.srt") == refusal("speech.csv: line 2: the speech has to end after it starts")
  })
}

fn with_a_sentence_in_two_captions(scene: fn()) {
  texts: List<Text> = ["I think it must have rolled\naway,", "over there."]
  with_episode(subtitles([(1000, 3000), (3080, 6000)], texts), [(1000, 6000)], scene)
}

test "a caption that carries on a sentence is delayed by max_uncaptioned_ms at most"
    with scenarios {
  with_a_sentence_in_two_captions(() => {
    report = check("a.srt").stdout
    expect report.contains("Needs fewer words: cut 6 characters from caption 1")
    expect report.contains("Caption 2: 00:00:03,560 --> 00:00:06,000, frames 89 to 150 (start +12)")
  })
}

// README.md warns of this, since a run can't tell that the times have been moved before.
test "each round of --retimed grants that delay afresh" with scenarios {
  with_a_sentence_in_two_captions(() => {
    for start in ["03,560", "04,040", "04,160"] {
      retimed = check("a.srt --retimed").stdout
      expect retimed.contains("\n2\n00:00:{start} --> ")
      write_file("a.srt", retimed)
    }

    expect check("a.srt").exit_code == 0
  })
}

const last_minute = (99 * 60 + 59) * 60_000

test "a caption isn't extended past the last time that a file can hold" with scenarios {
  with_example(() => {
    write_file("a.srt", subtitles([(last_minute + 59_000, last_minute + 59_400)], ["The end"]))
    expect check("a.srt --retimed").stdout == "1\n99:59:59,000 --> 99:59:59,720\nThe end\n\n"
  })
}

test "whatever --retimed writes can be checked again, up to the last millisecond" with scenarios {
  choices = "--language en --age 4-6 --fps {each("1", "25", "29.97", "120")}"
  shown = (last_minute + each(57_000, 58_900, 59_990), last_minute + each(59_991, 59_999))
  heard: List<(Int, Int)> = each([], [shown])
  with_episode(subtitles([shown], ["And that is the end."]), heard, () => {
    retimed = check("a.srt --retimed", choices)
    expect retimed.exit_code == 0
    write_file("a.srt", retimed.stdout)
    expect check("a.srt", choices).stderr == ""
  })
}

test "a row of speech that lasts more than 10 minutes is refused" with scenarios {
  heard = [(1000, 4000), (8100, each(608_140, 608_101, 3_610_400))]
  with_episode(subtitles([(1000, 4000)]), heard, () => {
    expect check(each("a.srt", "a.srt --retimed"))
      == refusal("speech.csv: line 3: the speech lasts more than 10 minutes, so check its times")
  })
}

test "a row of speech may last exactly 10 minutes" with scenarios {
  captions = subtitles([(1000, 4000)], ["Hello, Tola!"])
  with_episode(captions, [(1000, 4000), (20_000, 620_000)], () => {
    expect check("a.srt") == CommandResult {
      exit_code: 1,
      stdout: """
        Speech, 00:00:20,000 --> 00:10:20,000
          Uncaptioned speech: it has no caption.
            Needs an editor: retiming can't supply the words, so add a caption

        1 finding in 1 caption: 1 needs an editor.

        """,
    }
  })
}

// Their times count from `zero`.
fn with_two_captions(zero: Int, scene: fn()) {
  shown = [(zero + 1000, zero + 4000), (zero + 8120, zero + 10_600)]
  heard = [(zero + 1000, zero + 4000), (zero + 8100, zero + 10_400)]
  with_episode(subtitles(shown, ["Hello, Tola!", "Where is it?"]), heard, scene)
}

const about_cuts = "Cuts are times, not frame numbers, counted from the same zero as the captions"

pub fn stray_cut(line: Int) -> CommandResult {
  refusal(
    "cuts.txt: line {line}: the cut is more than 30 minutes outside the episode. {about_cuts}"
  )
}

test "a cut may be 30 minutes after the episode, and no more" with scenarios {
  with_two_captions(0, () => {
    write_file("cuts.txt", "00:00:08:00\n00:30:10:15\n")
    expect check("a.srt") == CommandResult {
      exit_code: 1,
      stdout: """
        Caption 2, 00:00:08,120 --> 00:00:10,600: Where is it?
          Near a cut: it starts 3 frames after the cut at 00:00:08,000.
            Retiming suffices: see the suggested timings

        Suggested timings, to be applied together:
          Caption 2: 00:00:08,000 --> 00:00:10,600, frames 200 to 265 (start -3)

        1 finding in 2 captions: 1 needs only retiming.

        """,
    }

    write_file("cuts.txt", "00:00:08:00\n{each("00:30:10:16", "10:00:08:00", "2000")}\n9000\n")
    expect check(each("a.srt", "a.srt --retimed")) == stray_cut(2)
  })
}

test "cuts that are counted from another zero are refused" with scenarios {
  with_two_captions(10 * 3_600_000, () => {
    write_file("cuts.txt", "00:00:08:00\n")
    expect check(each("a.srt", "a.srt --retimed")) == stray_cut(1)
  })
}

test "a frame number that's too large to pass for a time gets the same advice" with scenarios {
  with_example(() => {
    write_file("cuts.txt", "900200\n")
    expect check("en.srt")
      == refusal("cuts.txt: line 1: expected {frames.time_forms}. {about_cuts}")
  })
}

test "with no captions and no speech, no cut is refused" with scenarios {
  with_episode("", [], () => {
    write_file("cuts.txt", "0\n99:00:00:00\n")
    expect check("a.srt") == CommandResult { stdout: "No findings in 0 captions.\n" }
  })
}

// Up to three stretches of the second hour, in no order, and mostly between frames.
fn drawn_times(edit rng: random.Rng) -> List<(Int, Int)> {
  var times = List<(Int, Int)>()
  for _ in 0..rng.below(4) {
    start = 3_600_000 + rng.below(20_000)
    times.push((start, start + 1 + rng.below(9000)))
  }

  times
}

test "the first cut that's over 30 minutes from the episode is refused, to the millisecond"
    with scenarios {
  var rng = random.new(u64(each(0..300)))
  (shown, heard) = (drawn_times(edit rng), drawn_times(edit rng))
  times = shown + heard
  (start, end) =
    (times.map(time => time.0).min() else return, times.map(time => time.1).max() else return)
  allowed = [start - 1_800_000, start, end + 1_800_000]
  refused = [0, start - 1_800_001, end + 1_800_001, end + 36_000_000]
  var cut_times = List<Int>()
  for _ in 0..3 {
    cut_times.push(if rng.below(3) == 0 { refused[rng.below(4)] } else { allowed[rng.below(3)] })
  }

  fps = ["1", "23.976", "25", "29.97"][rng.below(4)]
  with_episode(subtitles(shown, List.filled(shown.size, "Hi")), heard, () => {
    write_file("cuts.txt", "# reel 1\n{cut_times.map(ms => frames.clock(ms)).join("\n")}")
    outcome = check("a.srt", "--language en --age 4-6 --fps {fps}")
    match cut_times.find_where(ms => refused.has(ms)) {
      some(at) => expect outcome == stray_cut(at + 2)
      none => expect outcome.stderr == "" and outcome.stdout != ""
    }
  })
}

test "a caption is moved onto its speech so that a sign before it can stay" with scenarios {
  texts: List<Text> = ["TOLA'S MANGO SHOP", "Oh!"]
  with_episode(subtitles([(1000, 2200), (3640, 4840)], texts), [(3400, 3600)], () => {
    set_limit("max_linger_ms", 1500)
    expect check("a.srt").stdout.ends_with("1 finding in 2 captions: 1 needs only retiming.\n")

    retimed = subtitles([(1000, 2720), (3480, 4840)], texts)
    expect check("a.srt --retimed") == CommandResult { stdout: retimed }
    write_file("a.srt", retimed)
    expect check("a.srt") == CommandResult { stdout: "No findings in 2 captions.\n" }
  })
}

pub fn warning(count: Int) -> Text {
  "subcheck: findings that retiming leaves: {count}. Run without --retimed to see them.\n"
}

test "--retimed warns of an overlap that it leaves" with scenarios {
  captions = subtitles([(1000, 5000), (1000, 5000)], ["Hello there!", "Good morning!"])
  with_episode(captions, [(1000, 5000)], () => {
    expect check("a.srt --retimed") == CommandResult { stdout: captions, stderr: warning(1) }
  })
}

test "the warning's number has no commas" with scenarios {
  with_episode("", lasting(500, List.filled_by(1000, second => 1000 * second)), () => {
    expect check("a.srt --retimed") == CommandResult {
      stderr: "subcheck: findings that retiming leaves: 1000. Run without --retimed to see them.\n",
    }
  })
}

test "--retimed warns of just the findings that the report doesn't leave to retiming"
    with scenarios {
  var rng = random.new(u64(each(0..200)))
  texts: List<Text> = [
    "Hi!",
    "Hi!",
    "Good morning, Tola!",
    "Where is the\nball?",
    "[door slams]",
    "I think it must have rolled away",
  ]
  var shown = List<(Int, Int)>(), said = List<Text>(), heard = List<(Int, Int)>(), start = 1000
  for _ in 0..rng.below(4) {
    end = start + 600 + rng.below(2000)
    shown.push((start, end))
    said.push(texts[rng.below(texts.size)])
    heard.push((start + rng.below(500), end))
    start = end - 500 + rng.below(3000)
  }

  with_episode(subtitles(shown, said), heard, () => {
    write_file("cuts.txt", "3\n")
    report = check("a.srt")
    verdicts =
      report.stdout.lines().filter(line => line.starts_with("    ") and line.contains(": "))
    left = verdicts.count(line => not line.starts_with("    Retiming suffices"))
    retimed = check("a.srt --retimed")
    expect retimed.exit_code == 0 and report.stderr == ""
    expect retimed.stderr == if left == 0 { "" } else { warning(left) }
  })
}

// These are uneven, so that a wrong shift lines few captions up with speech.
pub const cue_times: List<Int> = [
  4000, 8200, 14_800, 19_800, 27_600, 32_200, 41_200, 46_600, 53_600, 58_000,
  66_200, 72_400, 77_200, 84_600, 90_400, 99_000, 104_200, 111_000, 120_400, 126_400,
]

pub const dialog: List<Text> = [
  "Good morning!",
  "Hello, my friend Tola!",
  "Where is it?",
  "Up in that tree.",
  "Can you reach?",
  "Not yet.",
]

test "rows of just commas in the speech file are skipped" with scenarios {
  times = lasting(6000, [1000, 11_000])
  with_episode(subtitles(times, ["Good morning, my friend!", "Hello, Tola!"]), times, () => {
    without = check("a.srt")
    write_file("speech.csv", "start,end,speaker\n1,7,Tola\n,,\n , , \n11,17,Musa\n,,\n")
    expect check("a.srt") == without and without.exit_code == 0
  })
}

test "a position after a caption's times changes no report, and --retimed keeps it" with scenarios {
  captions = """
    1
    00:00:01,000 --> 00:00:03,000 X1:40 X2:600 Y1:20 Y2:50
    Good morning, my friend!

    2
    00:00:06,000 --> 00:00:08,000
    Hello, Tola!

    3
    00:00:11,000 --> 00:00:13,000 X1:063 X2:223 Y1:043 Y2:058
    Where is it?


    """
  with_episode(captions, [], () => {
    write_file(
      "speech.csv",
      "start,end,speaker\n1.0,2.9,Tola\n,,\n6.0,7.9,Musa\n , , \n11.0,12.9,Tola\n,,\n",
    )
    expect check("a.srt") == CommandResult {
      exit_code: 1,
      stdout: """
        Caption 1, 00:00:01,000 --> 00:00:03,000: Good morning, my friend!
          Rushed: reading 24 characters at 10 a second takes 60 frames, and it has 50.
            No neighbor is in its way.
            Retiming suffices: see the suggested timings

        Suggested timings, to be applied together:
          Caption 1: 00:00:00,760 --> 00:00:03,160, frames 19 to 79 (start -6, end +4)

        1 finding in 3 captions: 1 needs only retiming.

        """,
    }

    expect check("a.srt --retimed") == CommandResult {
      stdout: captions.replace("01,000 --> 00:00:03,000", "00,760 --> 00:00:03,160"),
    }
  })
}
