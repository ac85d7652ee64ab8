import ./samples { scene, span, worded_scene }

fn matched(shown: [(Int, Int)], times: [(Int, Int)]) -> Matching {
  scene(shown.map(((start, end)) => (start, end, 5)), times).matching
}

// Tells whether a line of speech has a caption, if this text is shown all through it.
fn captions_speech(text: Str) -> Bool {
  worded_scene([(0, 50, text)], [(0, 50)]).matching.uncaptioned().is_empty()
}

test "a caption may hold several utterances, and several captions may share one" {
  expect matched([(0, 100)], [(0, 20), (30, 90)]).utterances_of == [[0, 1]]
  expect matched([(0, 50), (52, 100)], [(0, 100)]).captions_of == [[0, 1]]
}

test "a caption that runs over its neighbor's speech doesn't take it" {
  expect matched([(0, 80), (60, 100)], [(0, 55), (60, 85)]).utterances_of == [[0], [1]]
}

test "a caption that lingers into speech doesn't hide that it's uncaptioned" {
  expect matched([(0, 75)], [(0, 55), (60, 120)]).uncaptioned().map(missed => missed.span)
    == [span(60, 120)]
}

test "a caption that misses its speech is matched with it, up to a second away" {
  expect matched([(135, 160)], [(100, 110)]).utterances_of == [[0]]
  expect matched([(136, 160)], [(100, 110)]).captions_of[0].is_empty()
}

test "a sign that brushes captioned speech has none" {
  expect matched([(50, 103), (105, 150)], [(100, 150)]).captions_of == [[1]]
}

test "a sound's caption has no speech, but a speaker's name in brackets isn't a sound" {
  expect not captions_speech("<i>[door slams]</i>")
  expect captions_speech("[Tola] Hello [laughs]")
}

test "a move has to keep a caption's speech, and leave uncaptioned speech alone" {
  matching = matched([(10, 70)], [(10, 20), (25, 65), (80, 120)])
  expect matching.survives_move(0, span(5, 80))
  expect not matching.survives_move(0, span(16, 70))
  expect not matching.survives_move(0, span(10, 81))
}

test "a caption that's off its speech may be moved, while that's still the nearest" {
  matching = matched([(112, 120)], [(100, 110), (140, 150)])
  expect matching.survives_move(0, span(112, 137))
  expect not matching.survives_move(0, span(112, 139))
}

test "a caption that's on its speech isn't moved off it" {
  expect not matched([(100, 130)], [(100, 104)]).survives_move(0, span(105, 135))
}

test "a caption of two sounds doesn't hide uncaptioned speech" {
  expect not captions_speech("[door slams]|[dog barks]")
}

table Piece | text: Str {
  sound     | "[door slams]"
  name      | "<i>[Tọ́lá]</i>"
  dash      | "- "
  notes     | " ♪ "
  beamed    | "<i>♫</i>"
  dots      | "..."
  new_line  | "|"
  word      | "Ƙwallo"
  number    | "3"
}

test "a caption that has sounds or music captions speech just if it also has words" (
  pieces: List<Piece>,
) {
  text = (pieces + [each(Piece.sound, :notes, :beamed)]).map(piece => piece.text).join("")
  expect captions_speech(text) == pieces.any(piece => piece is :word | :number)
}

test "a caption with no words and no sound or music still captions speech" {
  expect captions_speech(each("...", "?!", "- …", "#"))
}

test "a sign may come near speech only if the caption that missed it is then moved onto it" {
  matching = matched([(25, 55), (91, 121)], [(85, 90)])
  expect matching.risks_after(0, span(25, 59), []) == []
  expect matching.risks_after(0, span(25, 68), []) == [0]
  expect matching.risks_after(1, span(87, 121), [0]) == []
  expect matching.risks_after(1, span(88, 121), [0]) is none
}

test "a caption may cover most of the speech before its own only if that has its caption on it" {
  matching = matched([(70, 96), (140, 200)], [(100, 140), (140, 200)])
  expect matching.risks_after(0, span(95, 111), []) == []
  expect matching.risks_after(0, span(85, 109), []) == [0]
  expect matching.risks_after(1, span(115, 200), []) == []
  expect matching.risks_after(1, span(115, 200), [0]) is none
}

test "a sign that's near speech clashes with the caption that's off it, whichever of them moves" {
  matching = matched([(25, 55), (91, 121)], [(85, 90)])
  (present, helped) = ([span(25, 55), span(91, 121)], [span(25, 68), span(87, 121)])
  expect matching.clashes(0, helped[0], at => present[at]) == [1]
  expect matching.clashes(1, present[1], at => helped[at]) == [0]
  expect matching.clashes(0, present[0], at => helped[at]).is_empty()
  expect matching.clashes(1, helped[1], at => present[at]).is_empty()
}
