import ./retime
import ./samples { Inputs, scene_inputs, span }

// Retimes the episode, and then closes its flickers of up to 11 frames.
fn closed(inputs: Inputs) -> List<Span> {
  episode = inputs.with_max_flicker(11).episode()
  close(episode, retime.unclosed_timing(episode))
}

// Closes the flickers in the present timing.
fn closed_as_timed(inputs: Inputs, max_flicker: Int) -> List<Span> {
  close(inputs.with_max_flicker(max_flicker).episode(), inputs.spans())
}

// The first caption is on its speech, and ends on frame 75.
fn pair(next_start: Int, speech_end: Int = 75, cut_frames: [Int] = []) -> Inputs {
  scene_inputs(
    [(25, 75, 9), (next_start, 150, 9)],
    [(25, speech_end), (next_start, 150)],
    cut_frames,
  )
}

test "a flicker lasts more than the minimum gap, and no more than the limit" {
  (next_start, end) = each((77, 75), (78, 76), (81, 79), (86, 84), (87, 75))
  expect closed(pair(next_start)) == [span(25, end), span(next_start, 150)]
}

test "a limit that isn't above the minimum gap closes nothing" {
  inputs = pair(each(75..80))
  expect closed_as_timed(inputs, each(0..=2)) == inputs.spans()
}

test "an episode may have one caption, or none" {
  expect closed(scene_inputs([], [])) == []
  expect closed(scene_inputs([(25, 75, 9)], [(25, 75)])) == [span(25, 75)]
}

test "a flicker stays if the caption would linger, and isn't closed part of the way" {
  (speech_end, end) = each((59, 84), (58, 75))
  expect closed(pair(86, speech_end))[0].end == end
}

test "a flicker stays if the caption would be too long" {
  (start, end) = each((10, 160), (9, 155))
  expect closed(scene_inputs([(start, 155, 9), (162, 200, 9)], [(start, 155), (162, 200)]))[0].end
    == end
}

test "a flicker stays if the caption would end too near a cut" {
  (next_start, cut, end) = each((81, 75, 75), (83, 75, 81), (81, 81, 79))
  expect closed(pair(next_start, cut_frames: [cut])) == [span(25, end), span(next_start, 150)]
}

test "a caption that's stuck in an early start isn't moved" {
  inputs = scene_inputs([(70, 175, 52), (181, 220, 9)], [(100, 175), (181, 220)])
  expect closed(inputs) == inputs.spans()
}

test "a caption that's stuck in an overlap isn't moved, but the one before the pair is" {
  inputs = scene_inputs([(25, 75, 9), (81, 130, 9), (81, 140, 9), (146, 190, 9)], [])
  expect closed(inputs) == [span(25, 79)] + inputs.spans()[1..]
}

test "there's no blank under a caption that stays on" {
  inputs = scene_inputs([(0, 140, 9), (10, 40, 9), (46, 80, 9)], [])
  expect closed(inputs) == inputs.spans()
}

test "a flicker stays if the caption would take speech that has none" {
  inputs =
    scene_inputs([(25, 75, 9), (86, 150, 9)], [(25, 75), each((77, 83), (82, 88)), (90, 150)])
  expect closed(inputs) == inputs.spans()
}

test "a flicker stays if the caption would join the next one's speech" {
  (speech_start, end) = each((73, 75), (74, 84))
  inputs = scene_inputs([(50, 75, 9), (86, 150, 9)], [(50, 60), (speech_start, 150)])
  expect closed_as_timed(inputs, 11) == [span(50, end), span(86, 150)]
}

test "a fault that retiming mended isn't brought back" {
  inputs = scene_inputs([(25, 80, 9), (81, 150, 9)], [(25, 50), (81, 150)])
  expect closed(inputs) == [span(25, 75), span(81, 150)]
}

test "a fault that retiming only lessened may come back, up to what it was" {
  (next_start, end) = each((215, 213), (216, 210))
  inputs = scene_inputs([(22, 210, 9), (next_start, 260, 9)], [(25, 210), (next_start, 260)], [25])
  expect closed(inputs)[0] == span(25, end)
}

// Left longer, the sign would take the speech of the next caption, unless that's firmly on it.
test "closing one flicker can free another to be closed" {
  (cut, ends) = each((200, [76, 95]), (94, [52, 87]))
  inputs = scene_inputs([(25, 52, 1), (78, 87, 1), (97, 150, 1)], [(83, 97), (97, 150)], [cut])
  expect closed_as_timed(inputs, 30).map(shown => shown.end)[..2] == ends
}
