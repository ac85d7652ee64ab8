// A slow, plain version of the rules for a sync in README.md and NOTES.md. It takes only types from
// the program. It mustn't call its code, or one slip would change both.

import ./frames { Span }
import ./samples { Inputs }

// The captions from position `first` up to `until`, which have one shift.
data Stretch { first: Int, until: Int, shift: Int }

// The least of these is the sync to take: its cost, the captions with no room, the frames shifted,
// and where each stretch ends and begins, from the last one back.
type Rank = (Int, Int, Int, List<(Int, Int, Int)>)

fn stretches(shifts: [Int?]) -> List<Stretch> {
  var found = List<Stretch>()
  for at, choice in shifts {
    shift = choice else continue
    if at > 0 and shifts[at - 1] == shift {
      found[found.size - 1].until = at + 1
    } else {
      found.push(Stretch { first: at, until: at + 1, shift })
    }
  }

  found
}

fn shifted_end(inputs: Inputs, stretch: Stretch) -> Int {
  ends = inputs.captions[stretch.first..stretch.until].map(caption => caption.span.end)
  (ends.max() else panic("no stretch is empty")) + stretch.shift
}

fn written_ms(inputs: Inputs, frame: Int) -> Int {
  rate = inputs.limits.rate
  (frame * (if rate.is_pulled_down { 2002 } else { 2000 }) + rate.nominal) / (2 * rate.nominal)
}

fn overlap(a: Span, b: Span) -> Bool { a.start < b.end and b.start < a.end }

// Tells whether the last of these shifts is allowed, if those before it are.
fn may_end_with(inputs: Inputs, shifts: [Int?]) -> Bool {
  at = shifts.size - 1
  span = inputs.captions[at].span
  for other in 0..at {
    if overlap(inputs.captions[other].span, span) and shifts[other] != shifts[at] { return false }
  }

  shift = shifts[at] else return true
  span.start + shift >= 0
    and written_ms(inputs, span.end + shift) < 100 * 3_600_000
    and stretches(shifts).all(stretch => {
      stretch.until > at
        or span.start + shift >= shifted_end(inputs, stretch) + inputs.limits.min_gap
    })
}

fn caption_cost(inputs: Inputs, at: Int, choice: Int?) -> Int {
  Inputs { captions, speech, limits, .. } = inputs
  second = limits.rate.nominal
  shift = choice else return 5 * second / 4
  start = captions[at].span.start + shift
  is_in_time = speech.any(said => {
    said.start_ms - written_ms(inputs, start) <= limits.max_lead_ms
      and start - said.span.start <= limits.max_uncaptioned
  })

  is_waived = captions[at].lines[0].starts_with("[") or (shift == 0 and is_in_time)
  nearest = speech.map(said => (said.span.start - start).abs()).min() else second
  (if is_waived { 0 } else { min(nearest, second) }) + (if shift == 0 { 0 } else { second / 8 })
}

// The shifts may be those of just the first few captions.
fn rank(inputs: Inputs, shifts: [Int?], costs: Map<(Int, Int?), Int>) -> Rank {
  runs = stretches(shifts)
  paid = runs.size - if runs.first()?.shift == 0 { 1 } else { 0 }
  var cost = paid * 5 * inputs.limits.rate.nominal
  for at, choice in shifts { cost += costs.get((at, choice)) else panic("it's a choice") }
  (
    cost,
    shifts.count(choice => choice is none),
    shifts.filter_map(choice => choice).sum(shift => shift.abs()),
    runs.reversed().map(stretch => (shifted_end(inputs, stretch), stretch.until, stretch.first)),
  )
}

// Gives every choice to each caption in turn. Of the syncs that agree on the last caption's choice
// and on when the screen is cleared, it keeps only the best.
pub fn cheapest(inputs: Inputs, reach: Int) -> List<Int?> {
  var choices: List<Int?> = [none]
  for shift in -reach..=reach { choices.push(shift) }

  var syncs: List<List<Int?>> = [[]]
  var costs = Map<(Int, Int?), Int>()
  for at in 0..inputs.captions.size {
    for choice in choices { costs[(at, choice)] = caption_cost(inputs, at, choice) }
    var best = Map<(Int?, Int?), (Rank, List<Int?>)>()
    for earlier in syncs {
      for choice in choices {
        shifts = earlier + [choice]
        if not may_end_with(inputs, shifts) { continue }
        cleared = stretches(shifts).map(stretch => shifted_end(inputs, stretch)).max()
        ranked = rank(inputs, shifts, costs)
        if best.get((choice, cleared)) is some(rival) and rival.0 <= ranked { continue }
        best[(choice, cleared)] = (ranked, shifts)
      }
    }

    syncs = best.values().map(entry => entry.1)
  }

  copy (syncs.min_by(shifts => rank(inputs, shifts, costs)) else panic("all may stay in place"))
}
