// Captions that are out of sync, and the options --sync and --as-timed.

import server/scenarios { CommandResult, write_file }
import ../main {
  check, cue_times, dialog, lasting, later, set_limit, spoken_from, stray_cut, subtitles,
  with_episode,
}

fn with_late_captions(scene: fn()) {
  captions = subtitles(lasting(2000, later(cue_times[..6], 2000)), dialog)
  with_episode(captions, spoken_from(cue_times[..6]), scene)
}

const run_with_sync = "Run with --sync to move them, or with --as-timed to keep their times.\n"
const look_for_a_cut = "Look for a cut scene near those with no room, or run with --as-timed.\n"

fn sync_list(rows: [Str]) -> Text {
  "Out of sync with the speech:\n{rows.map(row => "  {row}\n").join("")}\n"
}

test "captions that are out of sync get only a list, and aren't retimed" with scenarios {
  report = sync_list(["Captions 1 to 6: 50 frames late"]) + run_with_sync
  with_late_captions(() => {
    expect check("a.srt") == CommandResult { exit_code: 1, stdout: report }
    expect check("a.srt --retimed") == CommandResult { exit_code: 2, stderr: report }
  })
}

fn with_a_cut_scene(scene: fn()) {
  var shown = lasting(2000, cue_times)
  for at in 4..7 { shown[at].1 = cue_times[at + 1] - 400 }
  heard = spoken_from(cue_times[..5] + later(cue_times[7..], -14_400))
  with_episode(subtitles(shown, dialog), heard, scene)
}

test "the captions of a scene that was cut have no room, and --sync changes nothing"
    with scenarios {
  rows = [
    "Captions 1 to 5: in place",
    "Captions 6 to 7: no room",
    "Captions 8 to 20: 360 frames late",
  ]
  report = sync_list(rows) + look_for_a_cut
  with_a_cut_scene(() => {
    option = each("", " --sync")
    expect check("a.srt{option}") == CommandResult { exit_code: 1, stdout: report }
    expect check("a.srt --retimed{option}") == CommandResult { exit_code: 2, stderr: report }
  })
}

test "a row names its first and last caption on screen, whatever their numbers" with scenarios {
  captions = subtitles(lasting(2000, later(cue_times, 50_000) + [1000]), dialog)
  with_episode(captions.replace("\n20\n", "\n2000\n"), spoken_from(cue_times), () => {
    expect check("a.srt").stdout
      == sync_list(["Caption 21: in place", "Captions 1 to 2000: 1,250 frames late"])
        + run_with_sync
  })
}

test "many captions that are each a frame ahead of the lead are 1 frame early" with scenarios {
  starts = List.filled_by(300, at => 4000 + 3000 * at)
  with_episode(subtitles(lasting(2000, later(starts, -140)), dialog), spoken_from(starts), () => {
    set_limit("max_lead_ms", 0)
    report = check("a.srt", "--language en --age 4-6 --fps 7")
    expect report.stdout == sync_list(["Captions 1 to 300: 1 frame early"]) + run_with_sync
  })
}

test "captions that all use their lead are in sync" with scenarios {
  starts = (cue_times + later(cue_times, 130_000) + later(cue_times, 260_000))[..50]
  with_episode(subtitles(lasting(2240, later(starts, -240))), spoken_from(starts), () => {
    expect check(each("a.srt", "a.srt --sync", "a.srt --as-timed"))
      == CommandResult { stdout: "No findings in 50 captions.\n" }
  })
}

test "--as-timed keeps the times of captions that are out of sync" with scenarios {
  retimed = subtitles(lasting(2320, later(cue_times[..6], 480)), dialog)
  with_late_captions(() => {
    expect check("a.srt --as-timed --retimed") == CommandResult { stdout: retimed }
    expect check("a.srt --as-timed").stdout.starts_with("Caption 1, 00:00:06,000 --> ")
  })
}

test "--sync prints the list, and then the report on the shifted captions" with scenarios {
  var texts = List<Text>.filled(13, "Hello!")
  (texts[5], texts[7]) = ("Not yet, it is too high.", "[stick cracks]")
  captions = subtitles(lasting(2000, cue_times[..7] + [43_600] + cue_times[7..12]), texts)
  with_episode(captions, spoken_from(cue_times[..4] + later(cue_times[4..12], 2400)), () => {
    write_file("cuts.txt", "34.6\n")
    expect check("a.srt --sync") == CommandResult {
      exit_code: 1,
      stdout: """
        Out of sync with the speech:
          Captions 1 to 4: in place
          Captions 5 to 13: 60 frames early

        Caption 6, 00:00:34,600 --> 00:00:36,600: Not yet, it is too high.
          Rushed: reading 24 characters at 10 a second takes 60 frames, and it has 50.
            No neighbor is in its way.
            Retiming suffices: see the suggested timings

        Suggested timings, to be applied together:
          Caption 6: 00:00:34,600 --> 00:00:37,000, frames 865 to 925 (end +10)

        1 finding in 13 captions: 1 needs only retiming.

        """,
    }
  })
}

test "--sync exits with 1 even if the shifted captions have no findings" with scenarios {
  with_episode(subtitles(lasting(2000, later(cue_times, 2000))), spoken_from(cue_times), () => {
    expect check("a.srt --sync") == CommandResult {
      exit_code: 1,
      stdout: sync_list(["Captions 1 to 20: 50 frames late"]) + "No findings in 20 captions.\n",
    }
  })
}

test "--sync --retimed retimes the shifted captions, and prints no list" with scenarios {
  var retimed = lasting(2000, cue_times[..6])
  retimed[1].1 = 10_400
  with_late_captions(() => {
    write_file("cuts.txt", "8.2\n")
    expect check("a.srt --sync --retimed") == CommandResult { stdout: subtitles(retimed, dialog) }
  })
}

test "--sync leaves captions whose shift would save too little" with scenarios {
  var starts = later(cue_times[..6], 1200)
  starts[3] = 21_280
  retimed = subtitles(lasting(2320, later(cue_times[..6], 480)))
  with_episode(subtitles(lasting(2000, starts)), spoken_from(cue_times[..6]), () => {
    expect check("a.srt --sync --retimed") == CommandResult { stdout: retimed }
  })
}

test "shifted captions get the answer that a file with those times would" with scenarios {
  var shown = lasting(2000, cue_times)
  shown[2].0 -= 800  // It's still early once it's shifted.
  shown[5].1 += 9000
  texts = dialog + ["I think it must have rolled under that big mango tree!"]
  retimed = each("", " --retimed")
  with_episode(subtitles(shown, texts), spoken_from(cue_times), () => {
    direct = check("a.srt{retimed}")
    expect direct == check("a.srt --sync{retimed}")
    expect if retimed == "" { direct.stdout.contains("Early:") } else { direct.stderr != "" }

    write_file("a.srt", subtitles(shown.map(((start, end)) => (start + 7000, end + 7000)), texts))
    list = if retimed == "" { sync_list(["Captions 1 to 20: 175 frames late"]) } else { "" }
    expect check("a.srt --sync{retimed}")
      == CommandResult { ..direct, stdout: list + direct.stdout }
  })
}

test "a caption keeps its position when it's shifted" with scenarios {
  placed = " X1:1 X2:2 Y1:3 Y2:04\n{dialog[1]}\n"
  with_late_captions(() => {
    plain = check("a.srt --sync --retimed")
    captions = scenarios.read_file("a.srt") else panic("it was just written")
    write_file("a.srt", captions.replace("\n{dialog[1]}\n", placed))
    expect plain.stdout.contains("\n{dialog[1]}\n")
    expect check("a.srt --sync --retimed")
      == CommandResult { ..plain, stdout: plain.stdout.replace("\n{dialog[1]}\n", placed) }
  })
}

// README.md warns of this. The early captions can't be mended, and the two others take their lead.
test "retiming can tip a close call on the sync, and a second round still moves nothing"
    with scenarios {
  starts = List.filled_by(23, at => 4000 + 5000 * at)
  var shown = lasting(3200, later(starts, -400))
  for at in [8, 14] { shown[at] = (starts[at], starts[at] + 2800) }
  captions = subtitles(shown, List.filled(23, "I think it must\nhave rolled away"))
  with_episode(captions, spoken_from(starts), () => {
    retimed = check("a.srt --retimed")
    expect retimed.exit_code == 0
    write_file("a.srt", retimed.stdout)
    expect check("a.srt --retimed") == CommandResult {
      exit_code: 2,
      stderr: sync_list(["Captions 1 to 23: 10 frames early"]) + run_with_sync,
    }

    expect check("a.srt --retimed --as-timed") == retimed
  })
}

test "bad input is refused first, by the times as written" with scenarios {
  with_late_captions(() => {
    write_file("cuts.txt", "00:30:36.200\n00:30:36.201\n")
    expect check(each("a.srt", "a.srt --retimed", "a.srt --as-timed", "a.srt --sync"))
      == stray_cut(2)
  })
}

test "--sync and --as-timed can't be given together" with scenarios {
  with_late_captions(() => {
    outcome = check("a.srt --sync --as-timed{each("", " --retimed")}")
    expect outcome.exit_code == 2 and outcome.stdout == ""
    expect outcome.stderr.contains("give --sync or --as-timed, but not both")
  })
}
