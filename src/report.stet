// The report that's printed: the findings, the suggested timings and a summary.

import printf
import ./episode { Episode }
import ./findings { Need, Subject }
import ./frames { Span }
import ./plan { Plan }

pub fn write(episode: Episode, plan: Plan, subjects: [Subject]) -> Text {
  var lines = List<Text>()
  for subject in subjects {
    lines.push(subject.title)
    for finding in subject.findings {
      lines.push("  {finding.problem}")
      if finding.detail is some(detail) { lines.push("    {detail}") }
      lines.push("    {finding.need.verdict}: {finding.advice}")
    }

    lines.push("")
  }

  lines.append(suggested_timings(episode, plan))
  lines.push(summary(episode, subjects))

  // The captions' text is other people's, and mustn't be able to drive the terminal.
  lines.map(line => "{printf.replace_control_chars(line)}\n").join("")
}

fn suggested_timings(episode: Episode, plan: Plan) -> List<Text> {
  var lines = List<Text>()
  for slot in plan.suggested {
    caption = episode.cues[slot.at].caption
    if slot.span == caption.span { continue }
    times = episode.limits.rate.range(slot.span)
    lines.push("  Caption {caption.number}: {times}, {frames_and_changes(caption.span, slot.span)}")
  }

  if lines.is_empty() { return [] }
  heading: List<Text> = ["Suggested timings, to be applied together:"]
  heading + lines + [""]
}

fn frames_and_changes(before: Span, after: Span) -> Text {
  var changes = List<Text>()
  if after.start != before.start { changes.push("start {signed(after.start - before.start)}") }
  if after.end != before.end { changes.push("end {signed(after.end - before.end)}") }
  "frames {after.start} to {after.end} ({changes.join(", ")})"
}

fn signed(number: Int) -> Text {
  if number > 0 { "+{number}" } else { "{number}" }
}

fn summary(episode: Episode, subjects: [Subject]) -> Text {
  captions = episode.cues.size.with_noun("caption", "captions")
  needs = subjects.flat_map(subject => subject.findings.map(finding => finding.need))
  if needs.is_empty() { return "No findings in {captions}." }

  totals = Need.all.filter(need => needs.has(need)).map(need => {
    "{needs.count(other => other == need).with_noun("needs", "need")} {need.total}"
  })

  "{needs.size.with_noun("finding", "findings")} in {captions}: {totals.join(", ")}."
}
