import ./breaks
import ./wording

const pal = Rate { nominal: 25 }

const file = """
  \{"yo": \{
    "no_break_after": ["NÍ"],
    "ages": \{"4-6": \{
      "characters_per_second": 9.5, "characters_per_line": 30, "max_lines": 2,
      "min_duration_ms": 1010, "max_duration_ms": 6030,
      "max_lead_ms": 250, "max_uncaptioned_ms": 500, "max_linger_ms": 1000,
      "min_gap_frames": 2, "cut_margin_frames": 6
    }}
  }}
  """

test "lengths of time are rounded to frames on the strict side" {
  limits = read(file, "yo", "4-6", pal)
  expect (limits.min_duration, limits.max_duration) == (26, 150)
  expect (limits.max_lead_ms, limits.max_uncaptioned, limits.max_linger) == (250, 12, 25)
  expect limits.layout.no_break_after.has(word_lists.word_key("ni\u{301}"))
}

test "a caption at exactly the reading speed loses nothing" {
  limits = read(file, "yo", "4-6", pal)
  expect limits.frames_to_read(19) == 50
  expect limits.characters_to_cut(19, 50) == 0
  expect limits.characters_to_cut(19, 49) == 1
  expect limits.characters_to_cut(30, 50) == 11
}

test "a missing language or age group is named, with the ones that there are" {
  expect read(file, "ha", "4-6", pal) fails BadLimits {
    problem: `there is no language "ha", only: yo`,
  }

  expect read(file, "yo", "9", pal) fails BadLimits {
    problem: `yo has no age group "9", only: 4-6`,
  }
}

test "a misspelled, impossible or contradictory limit is refused" {
  (good, bad) =
    each(("no_break_after", "no_brake_after"), ("9.5", "0"), ("250", "-1"), ("6030", "1020"))
  expect read(file.replace(good, bad), "yo", "4-6", pal) fails BadLimits { .. }
}

fn with_flicker(value: Str) -> Text {
  file.replace(`"max_lines"`, "\"max_flicker_frames\": {value}, \"max_lines\"")
}

test "max_flicker_frames is optional, and may be from 0 to 1,000" {
  frames = each(0, 11, 1000)
  expect read(with_flicker("{frames}"), "yo", "4-6", pal).max_flicker == frames
  expect read(file, "yo", "4-6", pal).max_flicker == 0
}

test "any other max_flicker_frames is refused by name" {
  value = each("-1", "1001", "1.5", "null", "true", `"11"`, "[]", "99999999999999999999")
  _ = read(with_flicker(value), "yo", "4-6", pal) catch BadLimits(e) {
    expect e.problem.contains("max_flicker_frames")
    return
  }

  panic("it was accepted")
}

test "an entry is either found at a break, or refused by name if it has a space in it" {
  list = each("no_break_after", "no_break_before")
  space = each(" ", "  ", "\t", "\u{a0}", "\u{2009}", "\u{3000}")
  joint = each("", "-", ".", "—", "{space}", ".{space}", "{space}&{space}")
  entry = "{each("", space)}Instead{joint}of{each("", ".", space)}"
  listed = file.replace(`"no_break_after": ["NÍ"]`, "\"{list}\": [\"a\", {json.encode(entry)}]")
  limits = read(listed, "yo", "4-6", pal) catch BadLimits(e) {
    expect joint.contains(space) and e.problem.starts_with("\"{entry}\" in yo's {list} ")
    return
  }

  lines = if list == "no_break_after" { ["x {entry}", "x"] } else { ["x", "{entry} x"] }
  expect breaks.flaws(wording.visible_lines(lines), limits.layout) is [:awkward_break(1, _)]
}

test "an entry with a space is refused only in the language being checked" {
  both = file.replace(`{"yo"`, `{"en": {"no_break_before": ["as if"], "ages": {}}, "yo"`)
  expect read(both, "yo", "4-6", pal) == read(file, "yo", "4-6", pal)
}
