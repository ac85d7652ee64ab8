// Picture cuts. A caption that changes just before or after one makes the picture seem to flicker,
// so it should change with the cut or well clear of it.

import ./frames { Ms, Rate }
import ./input { BadLine }
import ./limits { Limits }

// Each cut is the first frame of a new shot.
pub type Cuts { sorted: List<Int> }
  claim @sorted.is_sorted()

pub fn Cuts.new(cut_frames: [Int]) -> Cuts {
  claim is_permutation(result.sorted, cut_frames)

  Cuts { sorted: cut_frames.sorted() }
}

const max_stray_minutes = 30  // A cut that's further from the episode is taken for a mistake.
const advice = "Cuts are times, not frame numbers, counted from the same zero as the captions"

// Reads a time from each line. A # begins a comment. The episode runs from the earliest of its
// times to the latest.
pub fn read(file: Str, rate: Rate, episode_times: [Ms]) -> Cuts {
  (earliest, latest) = (episode_times.min(), episode_times.max())
  var cut_frames = List<Int>()
  for at, line in input.lines_of(file) {
    text = line.cut('#').0.trim()
    if text.is_empty() { continue }
    time = rate.read_time(text) else fail BadLine { line: at + 1, problem: not_a_time(text) }
    if earliest is some(start)
        and latest is some(end)
        and max(start - time, time - end) > max_stray_minutes * 60_000 {
      fail BadLine {
        line: at + 1,
        problem: "the cut is more than {max_stray_minutes} minutes outside the episode. {advice}",
      }
    }

    cut_frames.push(rate.nearest_frame(time))
  }

  Cuts(cut_frames)
}

// A frame number may be too large to pass for seconds.
fn not_a_time(text: Str) -> Text {
  expected = "expected {frames.time_forms}"
  if text.parse_digits(10) is none { expected } else { "{expected}. {advice}" }
}

// Returns the cut that a caption starting on this frame is too close to. It may start on a cut.
pub fn Cuts.too_near_start(self, start: Int, limits: Limits) -> Int? {
  claim (result is none) == (@sorted.has(start) or @is_clear(start, limits.cut_margin))

  @too_near(start, 0, limits.cut_margin)
}

// The same for an end. It may be on a cut, or up to the minimum gap before one, so that the next
// caption can start on the cut.
pub fn Cuts.too_near_end(self, end: Int, limits: Limits) -> Int? {
  claim (result is none)
    == ((any cut in @sorted { end <= cut <= end + limits.min_gap })
      or @is_clear(end, limits.cut_margin))

  @too_near(end, limits.min_gap, limits.cut_margin)
}

spec fn Cuts.is_clear(self, frame: Int, margin: Int) -> Bool {
  every cut in @sorted { (cut - frame).abs() >= margin }
}

fn Cuts.too_near(self, frame: Int, allowed_before: Int, margin: Int) -> Int? {
  claim (result is none)
    == ((any cut in @sorted { frame <= cut <= frame + allowed_before }) or @is_clear(frame, margin))
  claim if result is some(cut) { @sorted.has(cut) and (cut - frame).abs() < margin }

  at = @sorted.partition_point(cut => cut < frame)
  next = @sorted.get(at)
  if next is some(cut) and cut - frame <= allowed_before { return none }
  if @sorted.get(at - 1) is some(cut) and frame - cut < margin { return cut }
  if next is some(cut) and cut - frame < margin { return cut }
  none
}
