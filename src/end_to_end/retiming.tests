// The suggested timings, and what --retimed writes.

import random
import server/scenarios { CommandResult, write_file }
import ../main { check, lasting, set_limit, subtitles, warning, with_episode, with_example }

test "--retimed changes only times, and leaves only what retiming can't mend" with scenarios {
  with_example(() => {
    retimed = check("en.srt --retimed")
    expect retimed.exit_code == 0
    expect retimed.stdout.ends_with("5\n00:00:20,760 --> 00:00:23,600\n<i>Let's go home.</i>\n\n")

    write_file("retimed.srt", retimed.stdout)
    expect check("retimed.srt").stdout.ends_with(
      "3 findings in 5 captions: 1 needs fewer words, 1 needs new line breaks, 1 needs an editor.\n"
    )
    expect check("retimed.srt --retimed") == retimed
  })
}

test "--retimed keeps a caption's number and markup, and ends its lines in LF" with scenarios {
  captions = "7\n00:00:01,000 --> 00:00:03,000\n\{\\an8}<i>Good morning,\nmy friend!</i>\n\n"
  with_episode(captions.replace("\n", "\r\n"), [(1000, 2160)], () => {
    expect check("a.srt --retimed") == CommandResult {
      stdout: "7\n00:00:00,760 --> 00:00:03,160\n\{\\an8}<i>Good morning,\nmy friend!</i>\n\n",
    }
  })
}

fn with_a_sentence_in_two_captions(scene: fn()) {
  texts: List<Text> = ["I think it must have rolled\naway,", "over there."]
  with_episode(subtitles([(1000, 3000), (3080, 6000)], texts), [(1000, 6000)], scene)
}

test "a caption that carries on a sentence is delayed by max_uncaptioned_ms at most"
    with scenarios {
  with_a_sentence_in_two_captions(() => {
    report = check("a.srt").stdout
    expect report.contains("Needs fewer words: cut 6 characters from caption 1")
    expect report.contains("Caption 2: 00:00:03,560 --> 00:00:06,000, frames 89 to 150 (start +12)")
  })
}

// README.md warns of this, since a run can't tell that the times have been moved before.
test "each round of --retimed grants that delay afresh" with scenarios {
  with_a_sentence_in_two_captions(() => {
    for start in ["03,560", "04,040", "04,160"] {
      retimed = check("a.srt --retimed").stdout
      expect retimed.contains("\n2\n00:00:{start} --> ")
      write_file("a.srt", retimed)
    }

    expect check("a.srt").exit_code == 0
  })
}

test "a caption is moved onto its speech so that a sign before it can stay" with scenarios {
  texts: List<Text> = ["TOLA'S MANGO SHOP", "Oh!"]
  with_episode(subtitles([(1000, 2200), (3640, 4840)], texts), [(3400, 3600)], () => {
    set_limit("max_linger_ms", 1500)
    expect check("a.srt").stdout.ends_with("1 finding in 2 captions: 1 needs only retiming.\n")

    retimed = subtitles([(1000, 2720), (3480, 4840)], texts)
    expect check("a.srt --retimed") == CommandResult { stdout: retimed }
    write_file("a.srt", retimed)
    expect check("a.srt") == CommandResult { stdout: "No findings in 2 captions.\n" }
  })
}

const last_minute = (99 * 60 + 59) * 60_000

test "a caption isn't extended past the last time that a file can hold" with scenarios {
  with_example(() => {
    write_file("a.srt", subtitles([(last_minute + 59_000, last_minute + 59_400)], ["The end"]))
    expect check("a.srt --retimed").stdout == "1\n99:59:59,000 --> 99:59:59,720\nThe end\n\n"
  })
}

test "whatever --retimed writes can be checked again, up to the last millisecond" with scenarios {
  choices = "--language en --age 4-6 --fps {each("1", "25", "29.97", "120")}"
  shown = (last_minute + each(57_000, 58_900, 59_990), last_minute + each(59_991, 59_999))
  heard: List<(Int, Int)> = each([], [shown])
  with_episode(subtitles([shown], ["And that is the end."]), heard, () => {
    retimed = check("a.srt --retimed", choices)
    expect retimed.exit_code == 0
    write_file("a.srt", retimed.stdout)
    expect check("a.srt", choices).stderr == ""
  })
}

test "--retimed warns of an overlap that it leaves" with scenarios {
  captions = subtitles([(1000, 5000), (1000, 5000)], ["Hello there!", "Good morning!"])
  with_episode(captions, [(1000, 5000)], () => {
    expect check("a.srt --retimed") == CommandResult { stdout: captions, stderr: warning(1) }
  })
}

test "the warning's number has no commas" with scenarios {
  with_episode("", lasting(500, List.filled_by(1000, second => 1000 * second)), () => {
    expect check("a.srt --retimed") == CommandResult {
      stderr: "subcheck: findings that retiming leaves: 1000. Run without --retimed to see them.\n",
    }
  })
}

test "--retimed warns of just the findings that the report doesn't leave to retiming"
    with scenarios {
  var rng = random.new(u64(each(0..200)))
  texts: List<Text> = [
    "Hi!",
    "Hi!",
    "Good morning, Tola!",
    "Where is the\nball?",
    "[door slams]",
    "I think it must have rolled away",
  ]
  var shown = List<(Int, Int)>(), said = List<Text>(), heard = List<(Int, Int)>(), start = 1000
  for _ in 0..rng.below(4) {
    end = start + 600 + rng.below(2000)
    shown.push((start, end))
    said.push(texts[rng.below(texts.size)])
    heard.push((start + rng.below(500), end))
    start = end - 500 + rng.below(3000)
  }

  with_episode(subtitles(shown, said), heard, () => {
    write_file("cuts.txt", "3\n")
    report = check("a.srt")
    verdicts =
      report.stdout.lines().filter(line => line.starts_with("    ") and line.contains(": "))
    left = verdicts.count(line => not line.starts_with("    Retiming suffices"))
    retimed = check("a.srt --retimed")
    expect retimed.exit_code == 0 and report.stderr == ""
    expect retimed.stderr == if left == 0 { "" } else { warning(left) }
  })
}
