import ./samples { scene, scene_inputs, worded_scene }

// Returns what each of these shifts costs the first caption, in frames.
fn frames_at(episode: Episode, shifts: [Int]) -> List<Int> {
  var costs = Map<Int, Int>()
  each_shift(episode, 0, 1500, (shift, cost) => costs.put(shift, cost.frames))
  shifts.map(shift => costs.get(shift) else panic("it's within reach"))
}

test "a caption costs its distance from the nearest start of speech, and an eighth if it's shifted" {
  episode = scene([(115, 150, 9)], [(100, 120), (140, 190)])
  expect frames_at(episode, [-16, -15, -1, 0, 1, 6, 25, 26]) == [4, 3, 17, 15, 19, 22, 3, 4]
}

test "the distance counts for a second at most" {
  expect frames_at(scene([(126, 150, 9)], [(100, 150)]), [-2, -1, 0, 900]) == [27, 28, 25, 28]
  expect frames_at(scene([(126, 150, 9)], []), [0, 1]) == [25, 28]
}

test "a caption in place is free from the lead to max_uncaptioned, on any speech" {
  (start, frames) = each((94, 6), (95, 0), (110, 0), (111, 11), (194, 6), (195, 0))
  expect frames_at(scene([(start, 300, 9)], [(100, 150), (200, 300)]), [0]) == [frames]
}

test "the lead is measured from the speech's own time" {
  var inputs = scene_inputs([(95, 150, 9)], [(100, 150)])
  inputs.speech[0].start_ms = 4001
  expect frames_at(inputs.episode(), [0]) == [5]
}

test "a sound's caption costs only the eighth" {
  episode = worded_scene([(500, 550, "[door slams]")], [(100, 150)])
  expect frames_at(episode, [-400, 0, 7]) == [3, 0, 3]
}

test "a second is the frame rate rounded, and its fractions round down" {
  rate = Rate { nominal: 30, is_pulled_down: true }
  expect max_shift(rate) == 1800 and of_stretch(rate).frames == 150
  expect of_no_room(2, rate) == Cost { frames: 74, without_room: 2 }
}
