// The report as a whole, and its exit code.

import server/scenarios { CommandResult, write_file }
import ../main { check, subtitles, with_episode, with_example }

test "the whole report on the English example" with scenarios {
  with_example(() => {
    expect check("en.srt") == CommandResult {
      exit_code: 1,
      stdout: """
        Caption 1, 00:00:01,000 --> 00:00:03,000: Good morning, my friend!
          Rushed: reading 24 characters at 10 a second takes 60 frames, and it has 50.
            Caption 2 could spare 13 frames by itself.
            Retiming suffices: see the suggested timings

        Caption 2, 00:00:03,080 --> 00:00:06,000: Hello, Tola!
          Lingers: it stays 10 frames too long after its speech.
            Retiming suffices: see the suggested timings

        Caption 3, 00:00:08,120 --> 00:00:10,600: Where is the / red ball?
          Near a cut: it starts 3 frames after the cut at 00:00:08,000.
            Retiming suffices: see the suggested timings
          Awkward break: line 1 ends with "the".
            Only the breaks must move: Where is the red ball?

        Caption 4, 00:00:12,000 --> 00:00:14,000: I think it must have rolled / under that big mango tree!
          Rushed: reading 54 characters at 10 a second takes 135 frames, and it has 50.
            No neighbor is in its way.
            Needs fewer words: cut 22 characters from caption 4, and check again

        Speech, 00:00:17,000 --> 00:00:18,200: Tola
          Uncaptioned speech: it has no caption.
            Needs an editor: retiming can't supply the words, so add a caption

        Caption 5, 00:00:20,000 --> 00:00:23,600: Let's go home.
          Early: it appears 19 frames before the allowed lead on its speech at 00:00:21,000.
            Retiming suffices: see the suggested timings

        Suggested timings, to be applied together:
          Caption 1: 00:00:00,760 --> 00:00:03,160, frames 19 to 79 (start -6, end +4)
          Caption 2: 00:00:03,240 --> 00:00:05,600, frames 81 to 140 (start +4, end -10)
          Caption 3: 00:00:08,000 --> 00:00:10,600, frames 200 to 265 (start -3)
          Caption 4: 00:00:11,760 --> 00:00:14,960, frames 294 to 374 (start -6, end +24)
          Caption 5: 00:00:20,760 --> 00:00:23,600, frames 519 to 590 (start +19)

        7 findings in 5 captions: 4 need only retiming, 1 needs fewer words, 1 needs new line breaks, 1 needs an editor.

        """,
    }
  })
}

test "each language and age group has its own limits" with scenarios {
  with_example(() => {
    yoruba = check("yo.srt", "--language yo --age 4-6 --fps 25").stdout
    expect yoruba.contains("reading 47 characters at 9 a second takes 131 frames")
    expect yoruba.contains(`line 2 starts with "náà"`)
    hausa = check("ha.srt", "--language ha --age 7-9 --fps 25").stdout
    expect hausa.contains("reading 58 characters at 12.5 a second takes 116 frames")
  })
}

test "sound subtitles exit with 0" with scenarios {
  with_episode(subtitles([(1000, 3000)]), [(1000, 3000)], () => {
    expect check("a.srt") == CommandResult { stdout: "No findings in 1 caption.\n" }
  })
}

test "a caption can't send escape codes to the terminal" with scenarios {
  with_example(() => {
    write_file("a.srt", subtitles([(1000, 1100)], ["Hi\u{1b}[2J"]))
    report = check("a.srt").stdout
    expect report.contains("[2J") and not report.contains("\u{1b}")
  })
}
