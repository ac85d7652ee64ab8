// Captions of sounds and music, which caption no speech.

import random
import server/scenarios { CommandResult, write_file }
import ../main { check, cue_times, dialog, lasting, spoken_from, subtitles, with_episode }

test "speech under nothing but music marks is uncaptioned" with scenarios {
  times = lasting(2000, [1000, 6000, 11_000])
  with_episode(subtitles(times, ["♪ ♪", "♪ La la la ♪", "♫"]), times, () => {
    expect check("a.srt") == CommandResult {
      exit_code: 1,
      stdout: """
        Speech, 00:00:01,000 --> 00:00:03,000
          Uncaptioned speech: it has no caption.
            Needs an editor: retiming can't supply the words, so add a caption

        Speech, 00:00:11,000 --> 00:00:13,000
          Uncaptioned speech: it has no caption.
            Needs an editor: retiming can't supply the words, so add a caption

        2 findings in 3 captions: 2 need an editor.

        """,
    }
  })
}

test "music marks get the same answers as a sound in brackets, in every rule" with scenarios {
  var rng = random.new(u64(each(0..20)))
  late_ms = 2000 * rng.below(2)
  times = cue_times[..8].map(time => {
    start = time + late_ms + 300 * rng.below(3)
    (start, start + 400 + rng.below(3000))
  })

  var texts = List.filled_by(8, at => dialog[at % dialog.size])
  for _ in 0..3 { texts[rng.below(8)] = "[music]" }
  music = ["♪ ♪ ♪ ♪", "- ♫...♫"][rng.below(2)]  // These are as long to read.
  with_episode(subtitles(times, texts), spoken_from(cue_times[..8]), () => {
    write_file("b.srt", subtitles(times, texts).replace("[music]", music))
    for options in ["", " --as-timed", " --sync --retimed"] {
      sound = check("a.srt{options}")
      expect check("b.srt{options}")
        == CommandResult { ..sound, stdout: sound.stdout.replace("[music]", music) }
    }
  })
}
