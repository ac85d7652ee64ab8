// What's accepted in the input files, and what's refused.

import random
import server/scenarios { CommandResult, write_file }
import ../frames
import ../main {
  about_cuts, check, lasting, refusal, stray_cut, subtitles, with_episode, with_example,
}

test "bad input exits with 2, and says where it is" with scenarios {
  with_example(() => {
    expect check("none.srt") == refusal("none.srt: no such file or folder")
    expect check("cuts.txt") == refusal("cuts.txt: line 1: expected a caption's number")
    expect check("en.srt", "--language fr --age 4-6 --fps 25")
      == refusal(`limits.json: there is no language "fr", only: en, yo, ha`)
    expect check("en.srt", "--language en --age 4-6 --fps 0").exit_code == 2
    expect check("en.srt", "").exit_code == 2

    write_file("speech.csv", "start,end\n3,1\n")
    expect check("en.srt") == refusal("speech.csv: line 2: the speech has to end after it starts")
  })
}

test "a position after a caption's times changes no report, and --retimed keeps it" with scenarios {
  captions = """
    1
    00:00:01,000 --> 00:00:03,000 X1:40 X2:600 Y1:20 Y2:50
    Good morning, my friend!

    2
    00:00:06,000 --> 00:00:08,000
    Hello, Tola!

    3
    00:00:11,000 --> 00:00:13,000 X1:063 X2:223 Y1:043 Y2:058
    Where is it?


    """
  with_episode(captions, [], () => {
    write_file(
      "speech.csv",
      "start,end,speaker\n1.0,2.9,Tola\n,,\n6.0,7.9,Musa\n , , \n11.0,12.9,Tola\n,,\n",
    )
    expect check("a.srt") == CommandResult {
      exit_code: 1,
      stdout: """
        Caption 1, 00:00:01,000 --> 00:00:03,000: Good morning, my friend!
          Rushed: reading 24 characters at 10 a second takes 60 frames, and it has 50.
            No neighbor is in its way.
            Retiming suffices: see the suggested timings

        Suggested timings, to be applied together:
          Caption 1: 00:00:00,760 --> 00:00:03,160, frames 19 to 79 (start -6, end +4)

        1 finding in 3 captions: 1 needs only retiming.

        """,
    }

    expect check("a.srt --retimed") == CommandResult {
      stdout: captions.replace("01,000 --> 00:00:03,000", "00,760 --> 00:00:03,160"),
    }
  })
}

test "rows of just commas in the speech file are skipped" with scenarios {
  times = lasting(6000, [1000, 11_000])
  with_episode(subtitles(times, ["Good morning, my friend!", "Hello, Tola!"]), times, () => {
    without = check("a.srt")
    write_file("speech.csv", "start,end,speaker\n1,7,Tola\n,,\n , , \n11,17,Musa\n,,\n")
    expect check("a.srt") == without and without.exit_code == 0
  })
}

test "speech may have timecodes, quoted words and a blank row above its header" with scenarios {
  speech = """
    ,,,
    start,end,speaker,text
    00:00:01:00,00:00:03:20,Musa,"Ina kwana, 'yan'uwa?"
    00:00:10:00,00:00:12:00,Binta,"Lafiya lau, Musa!"

    """
  with_episode(subtitles([(1001, 4087)], ["Ina kwana, 'yan'uwa?"]), [], () => {
    write_file("speech.csv", speech)
    write_file("cuts.txt", "00:00:04:00\n")
    expect check("a.srt", "--language ha --age 4-6 --fps 23.976") == CommandResult {
      exit_code: 1,
      stdout: """
        Caption 1, 00:00:01,001 --> 00:00:04,087: Ina kwana, 'yan'uwa?
          Near a cut: it ends 2 frames after the cut at 00:00:04,004.
            Retiming suffices: see the suggested timings

        Speech, 00:00:10,010 --> 00:00:12,012: Binta: Lafiya lau, Musa!
          Uncaptioned speech: it has no caption.
            Needs an editor: retiming can't supply the words, so add a caption

        Suggested timings, to be applied together:
          Caption 1: 00:00:01,001 --> 00:00:04,004, frames 24 to 96 (end -2)

        2 findings in 1 caption: 1 needs only retiming, 1 needs an editor.

        """,
    }
  })
}

test "a row of speech that lasts more than 10 minutes is refused" with scenarios {
  heard = [(1000, 4000), (8100, each(608_140, 608_101, 3_610_400))]
  with_episode(subtitles([(1000, 4000)]), heard, () => {
    expect check(each("a.srt", "a.srt --retimed"))
      == refusal("speech.csv: line 3: the speech lasts more than 10 minutes, so check its times")
  })
}

test "a row of speech may last exactly 10 minutes" with scenarios {
  captions = subtitles([(1000, 4000)], ["Hello, Tola!"])
  with_episode(captions, [(1000, 4000), (20_000, 620_000)], () => {
    expect check("a.srt") == CommandResult {
      exit_code: 1,
      stdout: """
        Speech, 00:00:20,000 --> 00:10:20,000
          Uncaptioned speech: it has no caption.
            Needs an editor: retiming can't supply the words, so add a caption

        1 finding in 1 caption: 1 needs an editor.

        """,
    }
  })
}

// Their times count from `zero`.
fn with_two_captions(zero: Int, scene: fn()) {
  shown = [(zero + 1000, zero + 4000), (zero + 8120, zero + 10_600)]
  heard = [(zero + 1000, zero + 4000), (zero + 8100, zero + 10_400)]
  with_episode(subtitles(shown, ["Hello, Tola!", "Where is it?"]), heard, scene)
}

test "a cut may be 30 minutes after the episode, and no more" with scenarios {
  with_two_captions(0, () => {
    write_file("cuts.txt", "00:00:08:00\n00:30:10:15\n")
    expect check("a.srt") == CommandResult {
      exit_code: 1,
      stdout: """
        Caption 2, 00:00:08,120 --> 00:00:10,600: Where is it?
          Near a cut: it starts 3 frames after the cut at 00:00:08,000.
            Retiming suffices: see the suggested timings

        Suggested timings, to be applied together:
          Caption 2: 00:00:08,000 --> 00:00:10,600, frames 200 to 265 (start -3)

        1 finding in 2 captions: 1 needs only retiming.

        """,
    }

    write_file("cuts.txt", "00:00:08:00\n{each("00:30:10:16", "10:00:08:00", "2000")}\n9000\n")
    expect check(each("a.srt", "a.srt --retimed")) == stray_cut(2)
  })
}

test "cuts that are counted from another zero are refused" with scenarios {
  with_two_captions(10 * 3_600_000, () => {
    write_file("cuts.txt", "00:00:08:00\n")
    expect check(each("a.srt", "a.srt --retimed")) == stray_cut(1)
  })
}

test "a frame number that's too large to pass for a time gets the same advice" with scenarios {
  with_example(() => {
    write_file("cuts.txt", "900200\n")
    expect check("en.srt")
      == refusal("cuts.txt: line 1: expected {frames.time_forms}. {about_cuts}")
  })
}

test "with no captions and no speech, no cut is refused" with scenarios {
  with_episode("", [], () => {
    write_file("cuts.txt", "0\n99:00:00:00\n")
    expect check("a.srt") == CommandResult { stdout: "No findings in 0 captions.\n" }
  })
}

// Up to three stretches of the second hour, in no order, and mostly between frames.
fn drawn_times(edit rng: random.Rng) -> List<(Int, Int)> {
  var times = List<(Int, Int)>()
  for _ in 0..rng.below(4) {
    start = 3_600_000 + rng.below(20_000)
    times.push((start, start + 1 + rng.below(9000)))
  }

  times
}

test "the first cut that's over 30 minutes from the episode is refused, to the millisecond"
    with scenarios {
  var rng = random.new(u64(each(0..300)))
  (shown, heard) = (drawn_times(edit rng), drawn_times(edit rng))
  times = shown + heard
  (start, end) =
    (times.map(time => time.0).min() else return, times.map(time => time.1).max() else return)
  allowed = [start - 1_800_000, start, end + 1_800_000]
  refused = [0, start - 1_800_001, end + 1_800_001, end + 36_000_000]
  var cut_times = List<Int>()
  for _ in 0..3 {
    cut_times.push(if rng.below(3) == 0 { refused[rng.below(4)] } else { allowed[rng.below(3)] })
  }

  fps = ["1", "23.976", "25", "29.97"][rng.below(4)]
  with_episode(subtitles(shown, List.filled(shown.size, "Hi")), heard, () => {
    write_file("cuts.txt", "# reel 1\n{cut_times.map(ms => frames.clock(ms)).join("\n")}")
    outcome = check("a.srt", "--language en --age 4-6 --fps {fps}")
    match cut_times.find_where(ms => refused.has(ms)) {
      some(at) => expect outcome == stray_cut(at + 2)
      none => expect outcome.stderr == "" and outcome.stdout != ""
    }
  })
}
