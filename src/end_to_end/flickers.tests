// What max_flicker_frames changes.

import server/scenarios { CommandResult }
import ../main {
  check, dialog, lasting, later, set_limit, spoken_from, subtitles, warning, with_episode,
}

fn with_one_flicker(scene: fn()) {
  texts: List<Text> = ["Good morning!", "Hello, Tola!", "Where is it?"]
  captions = subtitles([(1000, 3000), (3240, 5200), (8000, 10_000)], texts)
  with_episode(captions, [(1000, 2900), (3240, 5100), (8000, 9900)], scene)
}

test "a flicker is closed in the suggested timings, and isn't a finding" with scenarios {
  with_one_flicker(() => {
    set_limit("max_flicker_frames", 11)
    expect check("a.srt") == CommandResult {
      stdout: """
        Suggested timings, to be applied together:
          Caption 1: 00:00:01,000 --> 00:00:03,160, frames 25 to 79 (end +4)

        No findings in 3 captions.

        """,
    }
  })
}

test "without max_flicker_frames, a flicker stays" with scenarios {
  with_one_flicker(() => {
    expect check("a.srt") == CommandResult { stdout: "No findings in 3 captions.\n" }
  })
}

test "a max_flicker_frames above 1,000 is bad input" with scenarios {
  with_one_flicker(() => {
    set_limit("max_flicker_frames", 1001)
    outcome = check("a.srt")
    expect outcome.exit_code == 2 and outcome.stdout == ""
    expect outcome.stderr.contains("max_flicker_frames")
  })
}

test "--retimed closes blanks of 3 and 11 frames, but not of 2 or 12" with scenarios {
  texts: List<Text> = ["Ẹ káàárọ̀!", "Báwo ni?", "Mo wà dáadáa.", "Wá jẹun.", "Ó dàbọ̀!"]
  times: List<(Int, Int)> = [(1000, 3000), (3080, 5000), (5120, 7000), (7440, 9400), (9880, 12_000)]
  var closed = copy times
  (closed[1].1, closed[2].1) = (5040, 7360)
  with_episode(subtitles(times, texts), times, () => {
    set_limit("max_flicker_frames", 11)
    expect check("a.srt --retimed") == CommandResult { stdout: subtitles(closed, texts) }
  })
}

test "a flicker that retiming makes is closed, and a caption is listed once with its whole move"
    with scenarios {
  texts: List<Text> = ["Good morning, my friend!", "Hello, Tola!", "Where is it?"]
  captions = subtitles([(1000, 3000), (3680, 5600), (6400, 8400)], texts)
  with_episode(captions, [(1240, 3000), (3680, 5500), (5520, 8300)], () => {
    set_limit("max_flicker_frames", 11)
    expect check("a.srt") == CommandResult {
      exit_code: 1,
      stdout: """
        Caption 1, 00:00:01,000 --> 00:00:03,000: Good morning, my friend!
          Rushed: reading 24 characters at 10 a second takes 60 frames, and it has 50.
            Caption 2 could spare 12 frames by itself.
            Retiming suffices: see the suggested timings

        Caption 3, 00:00:06,400 --> 00:00:08,400: Where is it?
          Uncaptioned speech: it appears 10 frames too late for its speech at 00:00:05,520.
            Retiming suffices: see the suggested timings

        Suggested timings, to be applied together:
          Caption 1: 00:00:01,000 --> 00:00:03,600, frames 25 to 90 (end +15)
          Caption 2: 00:00:03,680 --> 00:00:05,920, frames 92 to 148 (end +8)
          Caption 3: 00:00:06,000 --> 00:00:08,400, frames 150 to 210 (start -10)

        2 findings in 3 captions: 2 need only retiming.

        """,
    }
  })
}

test "a flicker is closed beside findings that retiming leaves" with scenarios {
  captions = subtitles([(1000, 3200), (3520, 5400)], ["Where is the\nred ball?", "Up there!"])
  with_episode(captions, [(1000, 3100), (3520, 5300), (9000, 10_000)], () => {
    set_limit("max_flicker_frames", 11)
    expect check("a.srt --retimed").stderr == warning(2)
    expect check("a.srt") == CommandResult {
      exit_code: 1,
      stdout: """
        Caption 1, 00:00:01,000 --> 00:00:03,200: Where is the / red ball?
          Awkward break: line 1 ends with "the".
            Only the breaks must move: Where is the red ball?

        Speech, 00:00:09,000 --> 00:00:10,000
          Uncaptioned speech: it has no caption.
            Needs an editor: retiming can't supply the words, so add a caption

        Suggested timings, to be applied together:
          Caption 1: 00:00:01,000 --> 00:00:03,440, frames 25 to 86 (end +6)

        2 findings in 2 captions: 1 needs new line breaks, 1 needs an editor.

        """,
    }
  })
}

test "flickers on both sides of a sound are closed, in screen order and to a gap of 0"
    with scenarios {
  texts: List<Text> = ["Who is it?", "Listen!", "[knocking]"]
  captions = subtitles([(5339, 7341), (1001, 3003), (3170, 5172)], texts)
  with_episode(captions, [(1001, 2900), (5339, 7200)], () => {
    set_limit("max_flicker_frames", 11)
    set_limit("min_gap_frames", 0)
    expect check("a.srt --retimed", "--language en --age 4-6 --fps 29.97") == CommandResult {
      stdout: """
        2
        00:00:01,001 --> 00:00:03,170
        Listen!

        3
        00:00:03,170 --> 00:00:05,339
        [knocking]

        1
        00:00:05,339 --> 00:00:07,341
        Who is it?


        """,
    }
  })
}

test "with --sync, the closing of a flicker counts from the shifted times" with scenarios {
  starts: List<Int> = [4000, 6200, 14_800, 19_800, 27_600, 29_920, 36_000]
  var shown = lasting(2000, later(starts, 6000)), texts = dialog + ["Jump!"]
  (shown[5].1, texts[1]) = (37_900, "Hello, Tola!")
  var heard = spoken_from(starts)
  heard[5].1 = 31_700
  with_episode(subtitles(shown, texts), heard, () => {
    set_limit("max_flicker_frames", 11)
    expect check("a.srt --sync") == CommandResult {
      exit_code: 1,
      stdout: """
        Out of sync with the speech:
          Captions 1 to 7: 150 frames late

        Suggested timings, to be applied together:
          Caption 1: 00:00:04,000 --> 00:00:06,120, frames 100 to 153 (end +3)
          Caption 5: 00:00:27,600 --> 00:00:29,840, frames 690 to 746 (end +6)

        No findings in 7 captions.

        """,
    }
  })
}
