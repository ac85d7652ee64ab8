// Finds the best timing for a whole episode. A caption affects later ones only by when it leaves
// the screen, and by the speech that it leaves at risk of going to the wrong caption. So it's
// enough to go through them in order, keeping the best ways to reach each end.

import ./episode { Episode }
import ./faults { Fault, Slot, excess }
import ./frames { Span }

// What's left wrong with a timing. A field counts only if those above it are equal.
data Cost {
  forbidden_faults: Int = 0,
  other_timing_faults: Int = 0,
  rushed_captions: Int = 0,
  characters_to_cut: Int = 0,
  frames_moved: Int = 0,
}

Cost is Ordered

fn Cost.plus(self, other: Cost) -> Cost {
  Cost {
    forbidden_faults: @forbidden_faults + other.forbidden_faults,
    other_timing_faults: @other_timing_faults + other.other_timing_faults,
    rushed_captions: @rushed_captions + other.rushed_captions,
    characters_to_cut: @characters_to_cut + other.characters_to_cut,
    frames_moved: @frames_moved + other.frames_moved,
  }
}

// A timing of the captions so far. `span` is the last one's, and `previous` is the position of the
// route that it extends, among those for the caption before.
data Route {
  span: Span,
  is_moved: Bool,
  latest_end: Int?,
  cost: Cost,
  at_risk: List<Int>,
  previous: Int,
}

// Of two routes that end alike, tells whether all that could follow the other could follow this.
fn Route.is_as_free_as(self, other: Route) -> Bool { @at_risk.all(at => other.at_risk.has(at)) }

// One caption as it stands, which is what each of its moves is judged against.
type Mover { episode: read Episode, slot: Slot, excess_now: List<Int>, may_shorten: Bool }

// Returns the timing that leaves the least wrong, among those in which no fault gets worse.
pub fn best_timing(episode: Episode) -> List<Span> {
  improve(episode, episode.spans(), may_shorten: false)
}

// Goes on from `spans` to mend what other timing faults it can, by giving captions less time than
// their words need. It costs as few more characters as possible.
pub fn best_timing_with_fewer_words(episode: Episode, spans: [Span]) -> List<Span> {
  improve(episode, spans, may_shorten: true)
}

fn improve(episode: Episode, present: [Span], may_shorten: Bool) -> List<Span> {
  nothing_yet = Route {
    span: Span { start: 0, end: 0 },
    is_moved: false,
    latest_end: none,
    cost: Cost {},
    at_risk: [],
    previous: 0,
  }

  var layers: List<List<Route>> = [[nothing_yet]]
  for slot in faults.slots(present) {
    mover = Mover(episode, slot, may_shorten)
    routes = mover.routes_if_kept(layers[slot.at]) + mover.routes_if_moved(layers[slot.at])
    layers.push(routes)
  }

  var chosen = layers[layers.size - 1].find_min_by(route => route.cost)
    else panic("keeping every caption as it is is always allowed")
  var spans = List<Span>()
  for layer in reverse layers[1..] {
    spans.push(layer[chosen].span)
    chosen = layer[chosen].previous
  }

  spans.reversed()
}

// Returns each span that a caption could move to with none of its own faults getting worse,
// whatever its neighbors do.
pub fn moves(episode: Episode, slot: Slot) -> List<Span> {
  mover = Mover(episode, slot, may_shorten: false)
  ends = mover.ends()
  mover.starts().flat_map(start => ends.map(end => Span { start, end }).filter(span => {
    span.length() > 0
      and mover.own_cost(span) is not none
      and episode.matching.survives_move(slot.at, span)
  }))
}

fn Mover.new(episode: Episode, slot: Slot, may_shorten: Bool) -> Mover {
  excess_now = Fault.all.map(fault => excess(episode, fault, slot))
  Mover { episode, slot, excess_now, may_shorten }
}

fn Mover.routes_if_kept(self, before: [Route]) -> List<Route> {
  span = @slot.span
  own_cost = @own_cost(span) else panic("a caption that stays gets no worse")
  var best = Map<Int, List<Route>>()
  for previous, route in before {
    gap_cost = @gap_cost(route.latest_end, span.start, route.is_moved) else continue
    latest_end = max(route.latest_end else span.end, span.end)
    at_risk = @episode.matching.risks_after(@slot.at, span, route.at_risk) else continue
    keep_if_useful(edit best.get_or_insert(latest_end, []), Route {
      span,
      is_moved: false,
      latest_end,
      cost: route.cost.plus(gap_cost).plus(own_cost),
      at_risk,
      previous,
    })
  }

  best.values().join([])
}

fn Mover.routes_if_moved(self, before: [Route]) -> List<Route> {
  ends = @ends()
  var best = Map<Int, List<Route>>()
  for start in @starts() {
    for arrival in @best_arrivals(before, start) {
      for end in ends {
        span = Span { start, end }
        if end <= start or span == @slot.span { continue }

        // Measuring the faults is most of the work, and the move alone often costs too much.
        to_beat = best.get(end)?.first_where(rival => rival.at_risk.is_empty())?.cost
        least = arrival.cost.plus(Cost { frames_moved: @frames_moved(span) })
        if to_beat is some(bar) and bar <= least { continue }
        cost = arrival.cost.plus(@own_cost(span) else continue)
        if to_beat is some(bar) and bar <= cost { continue }
        at_risk = @episode.matching.risks_after(@slot.at, span, arrival.at_risk) else continue
        keep_if_useful(edit best.get_or_insert(end, []), Route {
          span,
          is_moved: true,
          latest_end: end,
          cost,
          at_risk,
          previous: arrival.previous,
        })
      }
    }
  }

  best.values().join([])
}

// Keeps only the routes that are cheaper than any that's as free. The first wins a tie.
fn keep_if_useful(edit rivals: List<Route>, take route: Route) {
  if rivals.any(rival => rival.cost <= route.cost and rival.is_as_free_as(route)) { return }
  rivals.retain(rival => rival.cost <= route.cost or not route.is_as_free_as(rival))
  rivals.push(route)
}

// Returns the best of the routes after which the caption could be moved to start there, cheapest
// first. Each has the cost of that gap added, and its own position as `previous`.
fn Mover.best_arrivals(self, before: [Route], start: Int) -> List<Route> {
  var best = List<Route>()
  for previous, route in before {
    cost = route.cost.plus(@gap_cost(route.latest_end, start, true) else continue)
    keep_if_useful(edit best, Route { ..route, cost, previous })
  }

  best.sorted_by(route => route.cost)
}

// An edge stays where it is, or goes to a frame that's clear of the cuts and no further outside its
// window. It's moved back by more than a minute only to come near one of its own limits, which
// keeps the search small when a mistyped time is hours out.
fn Mover.starts(self) -> List<Int> {
  window = @episode.cues[@slot.at].window
  now = @slot.span
  var starts = List<Int>()
  if now.start >= window.earliest_start { starts.push(now.start) }
  for start in window.earliest_start..=max(window.latest_start, now.start) {
    is_pointless = window.latest_start < start < now.start - @one_minute()
    if start == now.start or is_pointless { continue }
    if @episode.cuts.too_near_start(start, @episode.limits) is none { starts.push(start) }
  }

  starts
}

fn Mover.ends(self) -> List<Int> {
  window = @episode.cues[@slot.at].window
  now = @slot.span
  longest = @episode.limits.max_duration
  last_start = max(window.latest_start, now.start)
  first = max(min(window.earliest_end, now.end), window.earliest_start + 1)
  last = min(max(window.latest_end, now.end), last_start + max(longest, now.length()))
  var ends: List<Int> = [now.end]
  for end in first..=last {
    is_near_a_bound = end <= last_start + longest or (end - window.latest_end).abs() <= longest
    is_pointless = end < now.end - @one_minute() and not is_near_a_bound
    if end == now.end or is_pointless { continue }
    if @episode.cuts.too_near_end(end, @episode.limits) is none { ends.push(end) }
  }

  ends
}

fn Mover.one_minute(self) -> Int { 60 * @episode.limits.rate.nominal }

// Returns the cost of the gap before the caption, or none if that gap isn't allowed.
fn Mover.gap_cost(self, previous_end: Int?, start: Int, is_either_moved: Bool) -> Cost? {
  slot = Slot { at: @slot.at, span: Span { ..@slot.span, start }, previous_end }
  cost = try @cost_of(gap_faults, slot)
  if is_either_moved and cost.forbidden_faults > 0 { none } else { cost }
}

// Returns the cost of the caption's other faults, or none if one of them would get worse.
fn Mover.own_cost(self, span: Span) -> Cost? {
  cost = try @cost_of(own_faults, Slot { ..@slot, span })
  Cost { ..cost, frames_moved: @frames_moved(span) }
}

fn Mover.frames_moved(self, span: Span) -> Int {
  (span.start - @slot.span.start).abs() + (span.end - @slot.span.end).abs()
}

const gap_faults: List<Fault> = Fault.all.filter(fault => fault.is_in_gap)
const own_faults: List<Fault> = Fault.all.filter(fault => not fault.is_in_gap)

fn Mover.cost_of(self, kinds: [Fault], slot: Slot) -> Cost? {
  var cost = Cost {}
  for fault in kinds {
    over = excess(@episode, fault, slot)
    if over == 0 { continue }
    worse_by = max(over - @excess_now[Int(fault)], 0)
    if fault is :rushed and @may_shorten {
      if worse_by > 0 and over == @episode.cues[slot.at].characters { return none }
      cost.characters_to_cut += worse_by
    } else if worse_by > 0 {
      return none
    } else if fault is :rushed {
      cost.rushed_captions += 1
      cost.characters_to_cut += over
    } else if fault.is_forbidden {
      cost.forbidden_faults += 1
    } else {
      cost.other_timing_faults += 1
    }
  }

  cost
}
