// The report as a whole, and its exit code.

import unicode
import server/scenarios { CommandResult, write_file }
import ../main { check, lasting, subtitles, with_episode, with_example }

test "the whole report on the English example" with scenarios {
  with_example(() => {
    expect check("en.srt") == CommandResult {
      exit_code: 1,
      stdout: """
        Caption 1, 00:00:01,000 --> 00:00:03,000: Good morning, my friend!
          Rushed: reading 24 characters at 10 a second takes 60 frames, and it has 50.
            Caption 2 could spare 13 frames by itself.
            Retiming suffices: see the suggested timings

        Caption 2, 00:00:03,080 --> 00:00:06,000: Hello, Tola!
          Lingers: it stays 10 frames too long after its speech.
            Retiming suffices: see the suggested timings

        Caption 3, 00:00:08,120 --> 00:00:10,600: Where is the / red ball?
          Near a cut: it starts 3 frames after the cut at 00:00:08,000.
            Retiming suffices: see the suggested timings
          Awkward break: line 1 ends with "the".
            Only the breaks must move: Where is the red ball?

        Caption 4, 00:00:12,000 --> 00:00:14,000: I think it must have rolled / under that big mango tree!
          Rushed: reading 54 characters at 10 a second takes 135 frames, and it has 50.
            No neighbor is in its way.
            Needs fewer words: cut 22 characters from caption 4, and check again

        Speech, 00:00:17,000 --> 00:00:18,200: Tola
          Uncaptioned speech: it has no caption.
            Needs an editor: retiming can't supply the words, so add a caption

        Caption 5, 00:00:20,000 --> 00:00:23,600: Let's go home.
          Early: it appears 19 frames before the allowed lead on its speech at 00:00:21,000.
            Retiming suffices: see the suggested timings

        Suggested timings, to be applied together:
          Caption 1: 00:00:00,760 --> 00:00:03,160, frames 19 to 79 (start -6, end +4)
          Caption 2: 00:00:03,240 --> 00:00:05,600, frames 81 to 140 (start +4, end -10)
          Caption 3: 00:00:08,000 --> 00:00:10,600, frames 200 to 265 (start -3)
          Caption 4: 00:00:11,760 --> 00:00:14,960, frames 294 to 374 (start -6, end +24)
          Caption 5: 00:00:20,760 --> 00:00:23,600, frames 519 to 590 (start +19)

        7 findings in 5 captions: 4 need only retiming, 1 needs fewer words, 1 needs new line breaks, 1 needs an editor.

        """,
    }
  })
}

test "each language and age group has its own limits" with scenarios {
  with_example(() => {
    yoruba = check("yo.srt", "--language yo --age 4-6 --fps 25").stdout
    expect yoruba.contains("reading 47 characters at 9 a second takes 131 frames")
    expect yoruba.contains(`line 2 starts with "náà"`)
    hausa = check("ha.srt", "--language ha --age 7-9 --fps 25").stdout
    expect hausa.contains("reading 58 characters at 12.5 a second takes 116 frames")
  })
}

test "an overlap and a tight gap" with scenarios {
  shown = [(1000, 4200), (4000, 6000), (6040, 8000)]
  captions = subtitles(shown, ["Hello, Tola!", "Hello, Musa!", "Let's go home."])
  with_episode(captions, [(1000, 3400), (3520, 5480), (5560, 8000)], () => {
    expect check("a.srt") == CommandResult {
      exit_code: 1,
      stdout: """
        Caption 2, 00:00:04,000 --> 00:00:06,000: Hello, Musa!
          Overlap: it starts 5 frames before caption 1 ends.
            Retiming suffices: see the suggested timings

        Caption 3, 00:00:06,040 --> 00:00:08,000: Let's go home.
          Tight gap: it starts 1 frame too soon after caption 2.
            Retiming suffices: see the suggested timings

        Suggested timings, to be applied together:
          Caption 1: 00:00:01,000 --> 00:00:03,920, frames 25 to 98 (end -7)
          Caption 2: 00:00:04,000 --> 00:00:05,960, frames 100 to 149 (end -1)

        2 findings in 3 captions: 2 need only retiming.

        """,
    }
  })
}

test "captions that are early, linger, or are too brief or too long" with scenarios {
  shown = [(1000, 4600), (9760, 10_400), (20_000, 29_000)]
  captions = subtitles(shown, ["Look out!", "Oh!", "Ready, steady, go!"])
  with_episode(captions, [(2000, 3000), (10_000, 10_400), (20_000, 29_000)], () => {
    expect check("a.srt") == CommandResult {
      exit_code: 1,
      stdout: """
        Caption 1, 00:00:01,000 --> 00:00:04,600: Look out!
          Early: it appears 19 frames before the allowed lead on its speech at 00:00:02,000.
            Retiming suffices: see the suggested timings
          Lingers: it stays 15 frames too long after its speech.
            Retiming suffices: see the suggested timings

        Caption 2, 00:00:09,760 --> 00:00:10,400: Oh!
          Too brief: it's shown for 16 frames, and the minimum is 30.
            No neighbor is in its way.
            Retiming suffices: see the suggested timings

        Caption 3, 00:00:20,000 --> 00:00:29,000: Ready, steady, go!
          Too long: it's shown for 225 frames, and the maximum is 175.
            Needs an editor: split it

        Suggested timings, to be applied together:
          Caption 1: 00:00:01,760 --> 00:00:04,000, frames 44 to 100 (start +19, end -15)
          Caption 2: 00:00:09,760 --> 00:00:10,960, frames 244 to 274 (end +14)

        4 findings in 3 captions: 3 need only retiming, 1 needs an editor.

        """,
    }
  })
}

test "speech that goes on between its captions and after them" with scenarios {
  captions = subtitles([(1000, 3000), (4000, 6000)], ["I think it rolled", "under that tree."])
  with_episode(captions, [(1000, 7000)], () => {
    expect check("a.srt") == CommandResult {
      exit_code: 1,
      stdout: """
        Caption 2, 00:00:04,000 --> 00:00:06,000: under that tree.
          Uncaptioned speech: the screen is blank before it for 13 frames too long.
            Retiming suffices: see the suggested timings
          Uncaptioned speech: it leaves 13 frames too soon, while the speech goes on.
            Retiming suffices: see the suggested timings

        Suggested timings, to be applied together:
          Caption 1: 00:00:01,000 --> 00:00:03,520, frames 25 to 88 (end +13)
          Caption 2: 00:00:04,000 --> 00:00:06,520, frames 100 to 163 (end +13)

        2 findings in 2 captions: 2 need only retiming.

        """,
    }
  })
}

test "a letter with its tone marks is one character, however it was typed" with scenarios {
  composed = "Ẹ káàárọ̀, ọ̀rẹ́ mi!\nṢé àlàáfíà ni?"
  decomposed = unicode.nfd(composed)
  starts = [1000, 11_000]
  with_episode(
    subtitles(lasting(1400, starts), [composed, decomposed]),
    lasting(1160, starts),
    () => {
      expect check("a.srt") == CommandResult {
        exit_code: 1,
        stdout: """
          Caption 1, 00:00:01,000 --> 00:00:02,400: Ẹ káàárọ̀, ọ̀rẹ́ mi! / Ṣé àlàáfíà ni?
            Rushed: reading 32 characters at 10 a second takes 80 frames, and it has 35.
              No neighbor is in its way.
              Needs fewer words: cut 8 characters from caption 1, and check again

          Caption 2, 00:00:11,000 --> 00:00:12,400: {decomposed.replace("\n", " / ")}
            Rushed: reading 32 characters at 10 a second takes 80 frames, and it has 35.
              No neighbor is in its way.
              Needs fewer words: cut 8 characters from caption 2, and check again

          Suggested timings, to be applied together:
            Caption 1: 00:00:00,760 --> 00:00:03,160, frames 19 to 79 (start -6, end +19)
            Caption 2: 00:00:10,760 --> 00:00:13,160, frames 269 to 329 (start -6, end +19)

          2 findings in 2 captions: 2 need fewer words.

          """,
      }
    },
  )
}

test "sound subtitles exit with 0" with scenarios {
  with_episode(subtitles([(1000, 3000)]), [(1000, 3000)], () => {
    expect check("a.srt") == CommandResult { stdout: "No findings in 1 caption.\n" }
  })
}

test "a caption can't send escape codes to the terminal" with scenarios {
  with_example(() => {
    write_file("a.srt", subtitles([(1000, 1100)], ["Hi\u{1b}[2J"]))
    report = check("a.srt").stdout
    expect report.contains("[2J") and not report.contains("\u{1b}")
  })
}
