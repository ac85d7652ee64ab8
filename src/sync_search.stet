// Finds the cheapest sync. Earlier captions affect later ones only by the shift of a stretch that
// may go on, or by when their last stretch ends. So it's enough to go through them in order,
// keeping the cheapest way to reach each shift and each end.

import ./episode { Episode }
import ./frames { Span }
import ./limits { Limits }
import ./sync_costs { Cost }

// Captions that are joined by overlaps, and so share a shift. `first` is a position.
data Block { first: Int, count: Int, span: Span }

// The captions from position `first` up to `until`, and the stretch before them.
data Stretch { first: Int, until: Int, shift: Int, previous: Frozen<Stretch>? }

// A sync of the captions so far, whose last stretch began at `first` and may go on.
data Open { cost: Cost, first: Int, previous: Frozen<Stretch>? }

// One whose last stretch is over, and leaves the frames from `free_from` to the next.
data Closed { cost: Cost, free_from: Int, last: Frozen<Stretch>? }

type Search {
  limits: read Limits,
  reach: Int,
  open: List<Open?>,     // for each shift within reach, in order
  closed: List<Closed>,  // each is free no sooner than the one before, and is cheaper
}

// Returns each caption's shift, or none if it has no room. No shift is more than `reach` either
// way.
pub fn cheapest(episode: Episode, reach: Int) -> List<Int?> {
  claim result.size == episode.cues.size

  var search = Search(episode.limits, reach)
  for block in blocks(episode.spans()) {
    search.place(block, costs_of_shifts(episode, block, reach))
    search.close_after(block)
  }

  var shifts = List<Int?>.filled(episode.cues.size, none)
  var last = search.closed[search.closed.size - 1].last
  while last is some(stretch) {
    for at in stretch.first..stretch.until { shifts[at] = stretch.shift }
    last = stretch.previous
  }

  shifts
}

fn blocks(spans: [Span]) -> List<Block> {
  var found = List<Block>()
  for at, span in spans {
    if edit found.last() is some(block) and span.start < block.span.end {
      block.count += 1
      block.span.end = max(block.span.end, span.end)
    } else {
      found.push(Block { first: at, count: 1, span })
    }
  }

  found
}

fn costs_of_shifts(episode: Episode, block: Block, reach: Int) -> List<Cost> {
  var totals = List.filled(2 * reach + 1, Cost {})
  for at in block.first..block.first + block.count {
    sync_costs.each_shift(episode, at, reach, (shift, cost) => {
      totals[reach + shift] = totals[reach + shift].plus(cost)
    })
  }

  totals
}

// An unshifted stretch is open from the start, for nothing. It needn't be free after captions that
// have no room, since leaving those in place too would never cost more.
fn Search.new(limits: Limits, reach: Int) -> Search {
  var open = List<Open?>.filled(2 * reach + 1, none)
  open[reach] = Open { cost: Cost {}, first: 0, previous: none }
  Search { limits, reach, open, closed: [Closed { cost: Cost {}, free_from: 0, last: none }] }
}

// At each shift, the block carries on the open stretch, unless it's cheaper to start a new one.
fn Search.place(edit self, block: Block, costs: [Cost]) {
  rate = @limits.rate
  last_frame = rate.last_frame()
  var free = 0  // how many of the closed syncs leave room at this shift
  for at, edit route in @open {
    shift = at - @reach
    while free < @closed.size and @closed[free].free_from <= block.span.start + shift { free += 1 }
    if @closed.get(free - 1) is some(before) {
      cost = before.cost.plus(sync_costs.of_stretch(rate))
      if route is none or (route is some(going) and cost < going.cost) {
        route = Open { cost, first: block.first, previous: before.last }
      }
    }

    if block.span.end + shift > last_frame { route = none }
    if edit route is some(going) { going.cost = going.cost.plus(costs[at]) }
  }
}

// The block has no room in a sync that was closed already, and any open one may close after it.
fn Search.close_after(edit self, block: Block) {
  rate = @limits.rate
  for edit route in @closed {
    route.cost = route.cost.plus(sync_costs.of_no_room(block.count, rate))
  }

  var kept = List<Closed>(), next = 0
  for at, route in @open {
    shift = at - @reach
    free_from = block.span.end + shift + @limits.min_gap
    while next < @closed.size and @closed[next].free_from <= free_from {
      if is_cheapest_yet(@closed[next].cost, kept) { kept.push(@closed[next]) }
      next += 1
    }

    if route is some(going) and is_cheapest_yet(going.cost, kept) {
      until = block.first + block.count
      stretch = Stretch { first: going.first, until, shift, previous: going.previous }
      kept.push(Closed { cost: going.cost, free_from, last: Frozen.of(stretch) })
    }
  }

  // Of those that leave room for every later block at every shift, only the cheapest is of use.
  roomy = kept.partition_point(route => route.free_from <= block.span.end - @reach)
  @closed = kept.split_off(max(roomy - 1, 0))
}

fn is_cheapest_yet(cost: Cost, kept: [Closed]) -> Bool {
  cost < (kept.last() else return true).cost
}
