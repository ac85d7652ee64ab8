import ./samples { scene, span, studio }

fn bounds(cue: Cue) -> (Int, Int, Int, Int) {
  (
    cue.window.earliest_start,
    cue.window.latest_start,
    cue.window.earliest_end,
    cue.window.latest_end,
  )
}

test "a caption may lead its first utterance and linger after its last" {
  expect bounds(scene([(100, 200, 9)], [(100, 130), (140, 190)]).cues[0]) == (95, 110, 180, 215)
  expect scene([(0, 50, 9)], [(2, 50)]).cues[0].window.earliest_start == 0
}

test "the lead is measured from the speech's own time, and not from its nearest frame" {
  share = Share {
    utterance: Utterance { start_ms: 4001, span: span(100, 150) },
    opens: true,
    closes: true,
  }

  expect window(span(100, 150), [share], studio()).earliest_start == 96
}

test "a caption that carries on an utterance is never moved earlier" {
  cues = scene([(100, 150, 9), (155, 200, 9), (300, 350, 9)], [(100, 200), (300, 350)]).cues
  expect bounds(cues[1]) == (155, 165, 190, 225)
  expect cues.map(cue => cue.follows_mid_speech) == [false, true, false]
}

test "nor is a caption that has no speech" {
  expect bounds(scene([(100, 150, 9)], []).cues[0]) == (100, 110, 0, 175)
}
