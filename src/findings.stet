// Puts each fault into words, along with what would mend it.

import ./arrangements
import ./breaks { Flaw }
import ./episode { Cue, Episode }
import ./faults { Fault, Slot, excess }
import ./frames { frames_text }
import ./plan { Plan, Trim }
import ./spare
import ./speech { Utterance }
import ./wording

// A caption or a stretch of speech, and what's wrong with it. `at` is a caption's position.
pub data Subject { at: Int?, start: Int, title: Text, findings: List<Finding> }
pub data Finding { problem: Text, detail: Text? = none, need: Need, advice: Text }

pub table Need | verdict: Str                | total: Str {
  retiming     | "Retiming suffices"         | "only retiming"
  fewer_words  | "Needs fewer words"         | "fewer words"
  new_breaks   | "Only the breaks must move" | "new line breaks"
  editor       | "Needs an editor"           | "an editor"
}

// Returns whatever has a fault, in the order that it comes in the episode.
pub fn of(plan: Plan) -> List<Subject> {
  claim are_true_to(plan, result)

  captions = plan.present.map(slot => caption_subject(plan, slot))
  prove every at, subject in captions { plan.present[at].at == at and is_true_to(plan, subject) }
  faulty = captions.filter(subject => not subject.findings.is_empty())
  prove every subject in faulty { is_true_to(plan, subject) }
  subjects = faulty + missing_captions(plan)
  prove every subject in subjects { is_true_to(plan, subject) }
  subjects.sorted_by(subject => subject.start)
}

// Counts the findings whose verdict isn't that retiming suffices.
pub fn left_by_retiming(subjects: [Subject]) -> Int {
  subjects.sum(subject => subject.findings.count(finding => finding.need is not :retiming))
}

// Each caption that has a timing fault is there, and nothing else is told that retiming suffices.
pub spec fn are_true_to(plan: Plan, subjects: [Subject]) -> Bool {
  (every slot in plan.present {
    is_well_timed(plan, slot) or any subject in subjects { subject.at == slot.at }
  }) and every subject in subjects { is_true_to(plan, subject) }
}

spec fn is_well_timed(plan: Plan, slot: Slot) -> Bool {
  every fault in Fault.all { excess(plan.episode, fault, slot) == 0 }
}

spec fn is_true_to(plan: Plan, subject: Subject) -> Bool {
  opaque
  at = subject.at else return promises_no_retiming(subject.findings)
  plan.present.get(at) is some(slot)
    and subject.title == caption_title(plan.episode, slot)
    and cover(plan, Fault.all, slot, subject.findings)
}

// Each of these faults that the caption has gets a finding, and no other promises retiming.
spec fn cover(plan: Plan, kinds: [Fault], slot: Slot, findings: [Finding]) -> Bool {
  (every fault in kinds {
    excess(plan.episode, fault, slot) == 0
      or any finding in findings { tells_of(plan, fault, slot, finding) }
  })
    and every finding in findings {
      finding.need is not :retiming or any fault in kinds { tells_of(plan, fault, slot, finding) }
    }
}

spec fn tells_of(plan: Plan, fault: Fault, slot: Slot, finding: Finding) -> Bool {
  is_mended = excess(plan.episode, fault, plan.suggested[slot.at]) == 0
  finding.problem == timing_problem(plan.episode, fault, slot)
    and (finding.need is :retiming) == is_mended
}

spec fn promises_no_retiming(findings: [Finding]) -> Bool {
  every finding in findings { finding.need is not :retiming }
}

fn caption_subject(plan: Plan, slot: Slot) -> Subject {
  claim result.at == slot.at
  claim if plan.present.get(slot.at) == slot { is_true_to(plan, result) }
  claim is_well_timed(plan, slot) or not result.findings.is_empty()

  lines = wording.visible_lines(plan.episode.cues[slot.at].caption.lines)
  Subject {
    at: slot.at,
    start: slot.span.start,
    title: caption_title(plan.episode, slot),
    findings: timing_findings(plan, slot) + layout_findings(plan.episode, lines),
  }
}

fn timing_findings(plan: Plan, slot: Slot) -> List<Finding> {
  claim cover(plan, Fault.all, slot, result)

  var findings = List<Finding>()
  for fault in Fault.all {
    if excess(plan.episode, fault, slot) > 0 { findings.push(timing_finding(plan, fault, slot)) }
  }

  findings
}

fn caption_title(episode: Episode, slot: Slot) -> Text {
  caption = episode.cues[slot.at].caption
  text = wording.visible_lines(caption.lines).join(" / ")
  "Caption {caption.number}, {episode.limits.rate.range(slot.span)}: {text}"
}

fn timing_finding(plan: Plan, fault: Fault, slot: Slot) -> Finding {
  claim tells_of(plan, fault, slot, result)
  claim (result.need is :fewer_words) == (plan.remedy(fault, slot.at) is :shorten(_))

  episode = plan.episode
  (need, advice) = match plan.remedy(fault, slot.at) {
    :retime => (Need.retiming, "see the suggested timings")
    :shorten(trims) => (
      Need.fewer_words,
      "cut {trims.map(trim => trim_text(episode, trim)).join(" and ")}, and check again",
    )
    :edit_by_hand => (Need.editor, "{editors_advice(fault)}")
    :free_it_first => (
      Need.editor,
      "it can't be retimed while it overlaps another or starts early, so mend that and check again",
    )
  }

  detail = if fault is :rushed | :too_short { some(spare_text(plan, slot.at)) } else { none }
  Finding { problem: timing_problem(episode, fault, slot), detail, need, advice }
}

fn spare_text(plan: Plan, at: Int) -> Text {
  episode = plan.episode
  offers = spare.offers(episode, plan.present, at)
  if offers.is_empty() { return "No neighbor is in its way." }
  offers
    .map(offer => {
      neighbor = "Caption {episode.cues[offer.neighbor].caption.number}"
      match offer.frames {
        none => "{neighbor} is in its way."
        some(0) => "{neighbor} could spare no time by itself."
        some(count) => "{neighbor} could spare {frames_text(count)} by itself."
      }
    })
    .join(" ")
}

fn timing_problem(episode: Episode, fault: Fault, slot: Slot) -> Text {
  Episode { cues, cuts, limits, .. } = episode
  cue = cues[slot.at]
  span = slot.span
  over = frames_text(excess(episode, fault, slot))
  shown = frames_text(span.length())
  match fault {
    :overlap => "Overlap: it starts {over} before caption {number_before(episode, slot)} ends."
    :tight_gap =>
      "Tight gap: it starts {over} too soon after caption {number_before(episode, slot)}."
    :gap_in_speech => "Uncaptioned speech: the screen is blank before it for {over} too long."
    :early => "Early: it appears {over} before the allowed lead on {speech_text(cue)}."
    :late => "Uncaptioned speech: it appears {over} too late for {speech_text(cue)}."
    :leaves_early => "Uncaptioned speech: it leaves {over} too soon, while the speech goes on."
    :lingers => "Lingers: it stays {over} too long after its speech."
    :starts_near_cut => "Near a cut: it starts {cut_text(episode, span.start, cuts.too_near_start(span.start, limits))}."
    :ends_near_cut =>
      "Near a cut: it ends {cut_text(episode, span.end, cuts.too_near_end(span.end, limits))}."
    :too_short => "Too brief: it's shown for {shown}, and the minimum is {limits.min_duration}."
    :too_long => "Too long: it's shown for {shown}, and the maximum is {limits.max_duration}."
    :rushed => {
      needed = frames_text(limits.frames_to_read(cue.characters))
      speed = limits.speed.text().without_trailing_zeros()
      "Rushed: reading {characters_text(cue.characters)} at {speed} a second takes {needed}, and it has {span.length()}."
    }
  }
}

table editors_advice(fault: Fault) -> Str {
  :overlap or :tight_gap             => "the two can't be parted within the limits, so merge them or check their times"
  :gap_in_speech or :leaves_early    => "it can't cover the speech within the limits, so split it or add a caption"
  :early or :late or :lingers        => "it can't keep to its speech within the limits, so merge it or split it"
  :starts_near_cut or :ends_near_cut => "no frame on the cut or clear of it is free, so merge it or split it"
  :too_short or :rushed              => "there's no room for it, so merge it with a neighbor"
  :too_long                          => "split it"
}

fn layout_findings(episode: Episode, lines: [Text]) -> List<Finding> {
  claim promises_no_retiming(result)

  layout = episode.limits.layout
  flaws = breaks.flaws(lines, layout)
  if flaws.is_empty() { return [] }

  (need, advice) = match arrangements.rearrange(lines, layout) {
    none => (Need.editor, "it has more speakers than lines, so split it")
    some(best) if best.overflow == 0 => (Need.new_breaks, best.lines.join(" / "))
    some(best) => (
      Need.fewer_words,
      "cut {characters_text(best.overflow)}, and break it as: {best.lines.join(" / ")}",
    )
  }

  flaws.map(flaw => Finding { problem: layout_problem(episode, flaw), need, advice })
}

fn layout_problem(episode: Episode, flaw: Flaw) -> Text {
  layout = episode.limits.layout
  match flaw {
    :too_many_lines(count) => "Too many lines: it has {count}, and the limit is {layout.max_lines}."
    :long_line(line, count) => "Long line: line {line} has {count} characters, and the limit is {layout.characters_per_line}."
    :awkward_break(line, :after_word(word)) => "Awkward break: line {line} ends with \"{word}\"."
    :awkward_break(line, :before_word(word)) =>
      "Awkward break: line {line + 1} starts with \"{word}\"."
    :awkward_break(line, :inside_word) => "Awkward break: line {line} ends inside a word."
  }
}

fn missing_captions(plan: Plan) -> List<Subject> {
  claim every subject in result { is_true_to(plan, subject) }

  plan.episode.matching.uncaptioned().map(utterance => missing_caption(plan.episode, utterance))
}

fn missing_caption(episode: Episode, utterance: Utterance) -> Subject {
  label = if utterance.label.is_empty() { "" } else { ": {utterance.label}" }
  Subject {
    at: none,
    start: utterance.span.start,
    title: "Speech, {episode.limits.rate.range(utterance.span)}{label}",
    findings: [
      Finding {
        problem: "Uncaptioned speech: it has no caption.",
        need: :editor,
        advice: "retiming can't supply the words, so add a caption",
      },
    ],
  }
}

fn trim_text(episode: Episode, trim: Trim) -> Text {
  "{characters_text(trim.characters)} from caption {episode.cues[trim.at].caption.number}"
}

fn number_before(episode: Episode, slot: Slot) -> Int {
  episode.cues[faults.last_to_leave(episode, slot)].caption.number
}

fn speech_text(cue: Cue) -> Text {
  start_ms = cue.speech_start_ms else panic("only a caption with speech can be early or late")
  "its speech at {frames.clock(start_ms)}"
}

fn cut_text(episode: Episode, frame: Int, near: Int?) -> Text {
  cut = near else panic("the fault was found by this cut")
  side = if frame < cut { "before" } else { "after" }
  "{frames_text((frame - cut).abs())} {side} the cut at {episode.limits.rate.clock(cut)}"
}

fn characters_text(count: Int) -> Text { count.with_noun("character", "characters") }
