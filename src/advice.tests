// Follows the printed report as an editor would, and has the model judge the outcome.

import unicode
import ./faults { Fault }
import ./findings
import ./frames { Span }
import ./limits { Layout }
import ./model { Model }
import ./plan { Plan }
import ./report
import ./samples { Inputs, crowded_or_unruly, crowded_unruly_or_astray, worded_inputs }
import ./srt

// What the report says about one caption.
data Advice {
  verdicts: List<(Fault, Text)> = [],  // for each timing fault
  characters: Int = 0,                 // the largest number that it's asked to lose
  lines: List<Text>? = none,           // how to break it
}

table telltale(fault: Fault) -> Str {
  :overlap         => "Overlap:"
  :tight_gap       => "Tight gap:"
  :gap_in_speech   => "the screen is blank"
  :early           => "Early:"
  :late            => "too late for"
  :leaves_early    => "it leaves"
  :lingers         => "Lingers:"
  :starts_near_cut => "Near a cut: it starts"
  :ends_near_cut   => "Near a cut: it ends"
  :too_short       => "Too brief:"
  :too_long        => "Too long:"
  :rushed          => "Rushed:"
}

fn read_advice(inputs: Inputs) -> List<Advice> {
  episode = inputs.episode()
  plan = Plan(episode)
  var advice = List.filled(inputs.captions.size, Advice {}), at = 0, fault: Fault? = none
  for line in report.write(plan, findings.of(plan)).lines() {
    if line.strip_prefix("Caption ") is some(rest) { at = position(inputs, rest.cut(',').0) }
    (verdict, some(rest)) = (line.strip_prefix("    ") else "").cut_text(": ") else {
      if not line.starts_with("    ") {
        fault = Fault.all.first_where(each => line.contains(telltale(each)))
      }

      continue
    }

    if fault is some(named) { advice[at].verdicts.push((named, verdict)) }
    if verdict == "Only the breaks must move" { advice[at].lines = split_lines(rest) }
    if verdict != "Needs fewer words" { continue }
    (cuts, next_step) = rest.trim_prefix("cut ").cut_text(", and ")
    if next_step?.strip_prefix("break it as: ") is some(text) {
      advice[at].lines = split_lines(text)
    }

    for cut in cuts.split_text(" and ") {
      edit target = advice[
        if cut.cut_text("from caption ").1 is some(number) { position(inputs, number) } else { at }
      ]
      characters = cut.cut(' ').0.to_int() else panic("it doesn't say how many: {line}")
      expect characters > 0
      target.characters = max(target.characters, characters)
    }
  }

  advice
}

fn position(inputs: Inputs, number: Str) -> Int {
  inputs.captions.find_where(caption => "{caption.number}" == number) else panic("no such caption")
}

fn split_lines(text: Str) -> List<Text> { text.split_text(" / ").map(line => "{line}") }

// Takes a character from the widest line, or else a line break. It leaves a sound's brackets, and
// leaves no stray space, so it returns none if only those are left.
fn with_one_cut(lines: [Text]) -> List<Text>? {
  widest = try lines.find_max_by(line => model.width(line))
  letters = unicode.graphemes(lines[widest]).list()
  for at, letter in letters {
    rest = letters[..at].join("") + letters[at + 1..].join("")
    if letter is "[" | "]" or rest.is_empty() or rest != rest.words().list().join(" ") { continue }
    return lines[..widest] + [rest] + lines[widest + 1..]
  }

  if lines.size > 1 { [lines[0] + lines[1]] + lines[2..] } else { none }
}

fn edited(inputs: Inputs, advice: [Advice]) -> Inputs? {
  var after = copy inputs
  for at, edit caption in after.captions {
    if advice[at].lines is some(lines) { caption.lines = lines }
    for _ in 0..advice[at].characters { caption.lines = try with_one_cut(caption.lines) }
    expect model.characters(caption)
      == model.characters(inputs.captions[at]) - advice[at].characters
  }

  after
}

// Returns the episode as it's read from the output of --retimed.
fn retimed(inputs: Inputs) -> Inputs {
  rate = inputs.limits.rate
  Inputs {
    ..inputs,
    captions: srt.read(srt.write(Plan(inputs.episode()).retimed_captions(), rate), rate).content,
  }
}

fn faults_left(model: Model, timing: [Span]) -> List<(Int, Fault)> {
  var left = List<(Int, Fault)>()
  for at in 0..timing.size {
    for fault in Fault.all {
      if model.excess(timing, at, fault) > 0 { left.push((at, fault)) }
    }
  }

  left
}

fn faults_told(advice: [Advice], verdict: Str) -> List<(Int, Fault)> {
  var told = List<(Int, Fault)>()
  for at, said in advice {
    for (fault, given) in said.verdicts {
      if given == verdict { told.push((at, fault)) }
    }
  }

  told
}

fn fits(inputs: Inputs) -> Bool {
  Layout { characters_per_line, max_lines, .. } = inputs.limits.layout
  inputs.captions.all(caption => {
    caption.lines.size <= max_lines
      and caption.lines.all(line => model.width(line) <= characters_per_line)
  })
}

test "the report says that retiming suffices for just the faults that --retimed mends" {
  set_time_limit(120s)
  inputs = crowded_or_unruly(each(each(0..3000), 13_155), 5)
  (advice, after) = (read_advice(inputs), retimed(inputs))
  found = faults_left(Model(inputs), inputs.spans())
  left = faults_left(Model(inputs), after.spans())
  expect advice.sum(said => said.verdicts.size) == found.size
  expect faults_told(advice, "Retiming suffices") == found.filter(fault => not left.has(fault))

  // A fresh check may find less, since it grants a caption that carries on a sentence more time.
  expect faults_left(Model(after), after.spans()).all(fault => left.has(fault))
}

test "cutting the largest number from each caption's text is enough, whatever needs an editor" {
  set_time_limit(120s)

  // In the last three, checking again mends a fault that was left for an editor.
  inputs = crowded_unruly_or_astray(each(each(0..3000), 4265, 4965, 7587), 4)
  advice = read_advice(inputs)
  shortened = edited(inputs, advice) else return
  expect fits(shortened)

  // There is a timing in which nothing is left but what needs an editor.
  for_editor = faults_told(advice, "Needs an editor")
  timing = faults.spans_of(Plan(inputs.episode()).with_fewer_words)
  judge = Model(shortened.with_spans(timing))
  expect judge.speech_of == Model(inputs).speech_of
  expect faults_left(judge, timing).all(fault => for_editor.has(fault))

  // Checking again leaves no more than that, unless it gives the time to one of the editor's faults
  // instead, which has to come out at least as well.
  after = retimed(shortened)
  left = faults_left(Model(after), after.spans())
  if left.all(fault => for_editor.has(fault)) { return }
  expect for_editor.any(fault => not left.has(fault))
  expect severity(left) <= severity(for_editor)
}

fn severity(left: [(Int, Fault)]) -> (Int, Int, Int) {
  forbidden = left.count(((_, fault)) => fault is :overlap | :early)
  rushed = left.count(((_, fault)) => fault is :rushed)
  (forbidden, left.size - forbidden - rushed, rushed)
}

test "where one caption has to lose characters, one fewer isn't enough" {
  set_time_limit(120s)

  // In the last four, a caption that's moved onto its speech leaves it again once words are cut.
  inputs = crowded_unruly_or_astray(each(each(0..4000), 44_405, 47_256, 61_844, 71_325), 3)
  var advice = read_advice(inputs)
  if advice.count(said => said.characters > 0) != 1 { return }
  for edit said in advice { said.characters = max(said.characters - 1, 0) }
  shortened = edited(inputs, advice) else return
  for_editor = faults_told(advice, "Needs an editor")
  left = faults_left(Model(shortened), retimed(shortened).spans())
  expect not fits(shortened) or left.any(fault => not for_editor.has(fault))
}

test "a caption that's both rushed and too wide needs only the larger of its two cuts" {
  (end, characters) = each((130, 7), (141, 3))
  inputs = worded_inputs([(100, end, "Ẹ káàárọ̀|hippopotamuses-and-more")], [(100, end - 10)])
  advice = read_advice(inputs)
  expect advice[0].verdicts == [(:rushed, "Needs fewer words")] and advice[0].lines is not none
  expect advice[0].characters == characters
  after = retimed(edited(inputs, advice) else panic("it has the characters to lose"))
  expect fits(after) and faults_left(Model(after), after.spans()).is_empty()
}

// Returns the most frames on end for which an utterance has none of its own captions on screen.
fn longest_uncaptioned(heard: Span, shown: [Span]) -> Int {
  var longest = 0, run = 0
  for frame in heard.start..heard.end {
    run = if shown.any(span => span.start <= frame < span.end) { 0 } else { run + 1 }
    longest = max(longest, run)
  }

  longest
}

// This looks at the screen frame by frame, and uses no fault's measure.
test "speech never goes too long without its captions, unless one of them has a finding for it" {
  set_time_limit(120s)
  given = crowded_or_unruly(each(0..3000), 5)
  inputs = if each(false, true) { retimed(given) } else { given }
  (model, advice) = (Model(inputs), read_advice(inputs))

  // A caption may wait a frame for speech that begins between two.
  allowed = max(max(inputs.limits.max_uncaptioned, inputs.limits.min_gap), 1)
  for at, utterance in inputs.speech {
    owners = model.captions_of(at)
    shown = owners.map(owner => inputs.captions[owner].span)
    if owners.is_empty() or longest_uncaptioned(utterance.span, shown) <= allowed { continue }
    expect owners.any(owner => advice[owner].verdicts.any(((fault, _)) => {
      fault is :late | :gap_in_speech | :leaves_early | :overlap
    }))
  }
}

// Other captions' cuts may free time too, so this takes episodes where only rushed ones are asked.
test "no rushed caption is asked for characters that a longer stay would save" {
  set_time_limit(120s)

  // In the last, a longer stay would take a caption off its speech.
  inputs = crowded_unruly_or_astray(each(each(0..4000), 211_048), 4)
  (model, advice, timing) = (Model(inputs), read_advice(inputs), retimed(inputs).spans())
  asked = faults_told(advice, "Needs fewer words")
  if asked.any(((_, fault)) => fault is not :rushed) { return }
  if any at in 0..inputs.speech.size { model.captions_of(at).is_empty() } { return }
  for (at, _) in asked {
    for extra in 1..=3 {
      var longer = copy timing
      longer[at].end += extra
      is_moved_off =
        model.is_on_speech(at, inputs.captions[at].span) and not model.is_on_speech(at, longer[at])
      may_end_there = model.excess(longer, at, :ends_near_cut) == 0 and not is_moved_off
      if not may_end_there or not is_harmless(model, timing, longer) { continue }
      expect model.excess(longer, at, :rushed) == model.excess(timing, at, :rushed)
    }
  }
}

fn is_harmless(model: Model, before: [Span], after: [Span]) -> Bool {
  Model(model.inputs.with_spans(after)).speech_of == model.speech_of
    and every at in 0..before.size {
      Fault.all.all(fault => model.excess(after, at, fault) <= model.excess(before, at, fault))
    }
}

fn report_without_timings(inputs: Inputs) -> List<Text> {
  episode = inputs.episode()
  plan = Plan(episode)
  report.write(plan, findings.of(plan))
    .lines()
    .filter(
      line => line != "" and not line.starts_with("Suggested") and not line.contains(", frames ")
    )
    .map(line => "{line}")
}

test "closing flickers changes no finding and no summary, and leaves the same faults" {
  set_time_limit(120s)
  inputs = crowded_unruly_or_astray(each(0..2000), 5)
  (closing, model) = (inputs.with_max_flicker(8), Model(inputs))
  expect report_without_timings(closing) == report_without_timings(inputs)
  expect faults_left(model, retimed(closing).spans()) == faults_left(model, retimed(inputs).spans())
}
