import ./samples { crowded, scene, worded_scene }

fn said(episode: Episode) -> List<Text> {
  of(Plan(episode)).flat_map(subject => {
    subject.findings.map(finding => "{finding.problem} {finding.need.name}: {finding.advice}")
  })
}

// The caption has ample time, so only its layout can be at fault.
fn laid_out(text: Str) -> Episode { worded_scene([(0, 150, text)], []) }

test "a timing fault says how far off it is, and what it needs" {
  expect said(scene([(90, 147, 9)], [(100, 150)], [150])) == [
    "Early: it appears 5 frames before the allowed lead on its speech at 00:00:04,000. retiming: see the suggested timings",
    "Near a cut: it ends 3 frames before the cut at 00:00:06,000. retiming: see the suggested timings",
  ]
  expect said(scene([(100, 120, 18)], [(100, 105)])) == [
    "Rushed: reading 18 characters at 12.5 a second takes 36 frames, and it has 20. fewer_words: cut 1 character from caption 1, and check again",
  ]
  expect said(scene([(0, 200, 9)], [(0, 200)]))
    == ["Too long: it's shown for 200 frames, and the maximum is 150. editor: split it"]
}

test "a fault in a gap names the other caption" {
  found = said(scene([(0, 100, 9), (10, 40, 9), (50, 80, 9), (101, 130, 9)], []))
  expect found[1].starts_with("Overlap: it starts 50 frames before caption 1 ends.")
  expect found[2].starts_with("Tight gap: it starts 1 frame too soon after caption 1.")
}

test "a bad break says whether any characters have to go" {
  expect said(laid_out("We all went to the|market"))
    == [`Awkward break: line 1 ends with "the". new_breaks: We all went / to the market`]
  expect said(laid_out("An ele-|phant"))
    == ["Awkward break: line 1 ends inside a word. new_breaks: An ele-phant"]
  expect said(laid_out("x".repeat(22))) == [
    "Long line: line 1 has 22 characters, and the limit is 20. fewer_words: cut 2 characters, and break it as: {"x".repeat(22)}",
  ]
  expect said(laid_out("- A|- B|- C")) == [
    "Too many lines: it has 3, and the limit is 2. editor: it has more speakers than lines, so split it",
  ]
}

test "uncaptioned speech comes in its place among the captions" {
  episode = scene([(0, 10, 1), (300, 310, 1)], [(100, 101)])
  expect of(Plan(episode)).map(subject => subject.title) == [
    "Caption 1, 00:00:00,000 --> 00:00:00,400: x",
    "Speech, 00:00:04,000 --> 00:00:04,040",
    "Caption 2, 00:00:12,000 --> 00:00:12,400: x",
  ]
}

test "every fault of a crowded episode can be put into words" {
  expect said(crowded(each(0..500), 8)).all(text => not text.contains("cut , "))
}

test "speech is uncaptioned while only a sound's caption is shown" {
  episode = worded_scene(
    [(25, 75, "I think that"), (77, 173, "[door slams]"), (175, 225, "it rolled away.")],
    [(25, 225)],
  )
  expect said(episode) == [
    "Uncaptioned speech: it leaves 90 frames too soon, while the speech goes on. editor: it can't cover the speech within the limits, so split it or add a caption",
  ]
}

test "a mistyped end doesn't cost the captions under it any words" {
  episode = scene(
    [(25, 9000, 9), (125, 175, 19), (225, 255, 18)],
    [(25, 75), (125, 175), (225, 255), (325, 350)],
  )
  expect said(episode).last()
    == "Rushed: reading 18 characters at 12.5 a second takes 36 frames, and it has 30. editor: it can't be retimed while it overlaps another or starts early, so mend that and check again"
}

test "an invisible character or a no-break space hides no bad break, and merges no speakers" {
  expect said(laid_out(each("Where is the\u{200b}|ball?", "Where is\u{a0}the|ball?"))).size == 1
  expect said(laid_out("\u{200e}- Hi|\u{200e}- Where are you going?")) == [
    "Long line: line 2 has 22 characters, and the limit is 20. fewer_words: cut 2 characters, and break it as: - Hi / - Where are you going?",
  ]
}

test "nothing that a viewer can't see changes the findings, wherever it's typed" {
  text = each(
    "- Hi|- Where are you going?",
    "We all went to the|market",
    "Wannan kare|ne! Kai,|ne",
    "An ele-|phant wa\u{300} ni\u{301}|ile\u{301}",
    "[door slams]",
  )
  letters = text.char_list().map(c => "{c}")
  at = each(0..=letters.size)
  (before, after) = (letters[..at].join(""), letters[at..].join(""))
  unseen =
    each("\u{200b}", "\u{200c}", "\u{200d}", "\u{200e}", "\u{ad}", "\u{feff}", "<b>", " ", "\u{a0}")
  is_by_a_space = ["|", " "].any(gap => "|{before}".ends_with(gap) or "{after}|".starts_with(gap))
  if (unseen == " " or unseen == "\u{a0}") and not is_by_a_space { return }
  expect said_of("{before}{unseen}{after}") == said_of(text)
}

// The caption is over speech, and is brief enough that its count of characters is reported.
fn said_of(text: Str) -> List<Text> { said(worded_scene([(0, 20, text)], [(0, 20)])) }
