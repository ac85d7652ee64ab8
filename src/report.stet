// The report that's printed: the findings, the suggested timings and a summary.

import printf
import ./episode { Episode }
import ./faults { Slot }
import ./findings { Finding, Need, Subject }
import ./frames { Rate, Span }
import ./plan { Plan }
import ./srt { Caption }

pub fn write(plan: Plan, subjects: [Subject]) -> Text {
  proved require findings.are_true_to(plan, subjects)
  claim result.bytes == report_lines(plan, subjects).flat_map(line => printable(line).bytes)

  var text = ""
  for line in report_lines(plan, subjects) { text.add(printable(line)) }
  text
}

fn report_lines(plan: Plan, subjects: [Subject]) -> List<Text> {
  claim result[..result.size - 1]
    == subjects.flat_map(subject => subject_lines(subject)) + suggested_timings(plan)

  var lines = List<Text>()
  for subject in subjects { lines.append(subject_lines(subject)) }
  lines.append(suggested_timings(plan))
  lines.push(summary(plan.episode, subjects))
  lines
}

// The captions' text is other people's, and mustn't be able to drive the terminal.
fn printable(line: Str) -> Text { "{printf.replace_control_chars(line)}\n" }

fn subject_lines(subject: Subject) -> List<Text> {
  claim result[0] == subject.title
  claim result[1..result.size - 1] == subject.findings.flat_map(finding => finding_lines(finding))

  var lines: List<Text> = [subject.title]
  for finding in subject.findings { lines.append(finding_lines(finding)) }
  lines.push("")
  lines
}

fn finding_lines(finding: Finding) -> List<Text> {
  claim result[0] == "  {finding.problem}"
  claim result[result.size - 1] == verdict_line(finding)
  claim result.size == if finding.detail is none { 2 } else { 3 }

  var lines: List<Text> = ["  {finding.problem}"]
  if finding.detail is some(detail) { lines.push("    {detail}") }
  lines.push(verdict_line(finding))
  lines
}

fn verdict_line(finding: Finding) -> Text {
  claim result.starts_with("    Retiming suffices") == (finding.need is :retiming)
  claim result.starts_with("    Needs fewer words") == (finding.need is :fewer_words)
  claim result.ends_with(finding.advice)

  line = "    {finding.need.verdict}: {finding.advice}"

  // No other verdict begins with this letter.
  prove (line[4] == 'R') == (finding.need is :retiming)
  line
}

// Lists just the captions that the checked timing moves, between a heading and a blank line.
fn suggested_timings(plan: Plan) -> List<Text> {
  claim if moved(plan).is_empty() { result.is_empty() } else { result.size == moved(plan).size + 2 }
  claim every line, slot in moved(plan) {
    result[line + 1] == timing_line(
      plan.episode.cues[slot.at].caption,
      plan.suggested[slot.at].span,
      plan.episode.limits.rate,
    )
  }

  Episode { cues, limits, .. } = plan.episode
  lines = plan.suggested
    .filter(slot => slot.span != cues[slot.at].caption.span)
    .map(slot => timing_line(cues[slot.at].caption, slot.span, limits.rate))
  if lines.is_empty() { return [] }
  heading: List<Text> = ["Suggested timings, to be applied together:"]
  heading + lines + [""]
}

spec fn moved(plan: Plan) -> [Slot] {
  plan.suggested.filter(slot => slot.span != plan.episode.cues[slot.at].caption.span)
}

fn timing_line(caption: Caption, span: Span, rate: Rate) -> Text {
  claim result.starts_with("  Caption {caption.number}: {rate.range(span)}, ")

  "  Caption {caption.number}: {rate.range(span)}, {frames_and_changes(caption.span, span)}"
}

fn frames_and_changes(before: Span, after: Span) -> Text {
  var changes = List<Text>()
  if after.start != before.start { changes.push("start {signed(after.start - before.start)}") }
  if after.end != before.end { changes.push("end {signed(after.end - before.end)}") }
  "frames {after.start} to {after.end} ({changes.join(", ")})"
}

fn signed(number: Int) -> Text {
  if number > 0 { "+{number}" } else { "{number}" }
}

fn summary(episode: Episode, subjects: [Subject]) -> Text {
  captions = episode.cues.size.with_noun("caption", "captions")
  needs = subjects.flat_map(subject => subject.findings.map(finding => finding.need))
  if needs.is_empty() { return "No findings in {captions}." }

  totals = Need.all.filter(need => needs.has(need)).map(need => {
    "{needs.count(other => other == need).with_noun("needs", "need")} {need.total}"
  })

  "{needs.size.with_noun("finding", "findings")} in {captions}: {totals.join(", ")}."
}
