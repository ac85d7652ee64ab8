// Times as people write them, and the whole frames that all the checking is done in.

// A subtitle file has two digits for the hours, so the latest time that it can hold is
// 99:59:59,999.
const time_limit_hours = 100
pub const time_limit_ms = time_limit_hours * 3_600_000

pub type Ms = Int where 0 <= it < time_limit_ms

// A frame rate. A pulled-down one, such as 29.97, runs at 1000/1001 of its nominal speed.
pub data Rate { nominal: Nominal, is_pulled_down: Bool = false }
pub type Nominal = Int where 1 <= it <= 120

// The frames from `start` up to `end`, which is the first frame that isn't included.
pub data Span { start: Int, end: Int }

pub fn Span.length(self) -> Int { @end - @start }

pub fn Span.shifted(self, by: Int) -> Span { Span { start: @start + by, end: @end + by } }

// Returns how many frames the two have in common, or minus the distance between them.
pub fn Span.overlap(self, other: Span) -> Int { min(@end, other.end) - max(@start, other.start) }

pub fn Rate.read(text: Str) -> Rate? {
  match text {
    "23.976" | "23.98" => Rate { nominal: 24, is_pulled_down: true }
    "29.97" => Rate { nominal: 30, is_pulled_down: true }
    "59.94" => Rate { nominal: 60, is_pulled_down: true }
    else => Rate { nominal: try Nominal.of(try text.parse_digits(10)) }
  }
}

// Returns the exact length, in milliseconds, of `nominal` frames.
pub fn Rate.period_ms(self) -> Int {
  if @is_pulled_down { 1001 } else { 1000 }
}

// Returns the time that's written for a frame, which is rounded to a millisecond.
pub fn Rate.time_of(self, frame: Int) -> Int {
  (2 * frame * @period_ms() + @nominal).floor_div(2 * @nominal)
}

pub fn Rate.nearest_frame(self, ms: Int) -> Int {
  (2 * ms * @nominal + @period_ms()).floor_div(2 * @period_ms())
}

// Returns the first frame whose written time is `ms` or later.
pub fn Rate.first_frame_from(self, ms: Int) -> Int {
  claim @time_of(result - 1) < ms <= @time_of(result)

  ((2 * ms - 1) * @nominal).ceil_div(2 * @period_ms())
}

// Returns the last frame whose written time is `ms` or earlier.
pub fn Rate.last_frame_by(self, ms: Int) -> Int {
  claim @time_of(result) <= ms < @time_of(result + 1)

  @first_frame_from(ms + 1) - 1
}

// Returns the last frame whose time a subtitle file can hold.
pub fn Rate.last_frame(self) -> Int { @last_frame_by(time_limit_ms - 1) }

// Moves both times to the nearest frames that a file can hold. Whatever is shown or heard at all
// lasts for a frame.
pub fn Rate.span(self, start: Ms, end: Ms) -> Span {
  claim result.start < result.end and @time_of(result.end) < time_limit_ms

  first = min(@nearest_frame(start), @last_frame() - 1)
  Span { start: first, end: @nearest_frame(end).clamp(first + 1, @last_frame()) }
}

// The claims above take `time_of` on trust. It's within half a millisecond of the exact time.
pub proof fn written_time_is_nearest(rate: Rate, frame: Int) {
  spec period_ms = if rate.is_pulled_down { 1001 } else { 1000 }
  claim 2 * (rate.time_of(frame) * rate.nominal - frame * period_ms).abs() <= rate.nominal
}

// A suggested time, once it's rounded to a millisecond, still names the same frame.
pub proof fn written_time_names_its_frame(rate: Rate, frame: Int) {
  claim rate.nearest_frame(rate.time_of(frame)) == frame
}

pub fn frames_text(count: Int) -> Text { count.with_noun("frame", "frames") }

pub fn Rate.clock(self, frame: Int) -> Text { clock(@time_of(frame)) }

pub fn Rate.range(self, span: Span) -> Text {
  spec start_ms = @time_of(span.start)
  spec end_ms = @time_of(span.end)
  claim if 0 <= start_ms <= end_ms < time_limit_ms {
    result.size == 29
      and spells(result.bytes[..12], start_ms)
      and spells(result.bytes[17..], end_ms)
  }

  "{@clock(span.start)} --> {@clock(span.end)}"
}

// Writes a time as SubRip does, such as 00:01:02,520.
pub fn clock(ms: Int) -> Text {
  claim if 0 <= ms < time_limit_ms { spells(result.bytes, ms) }

  minutes = ms / 60_000
  proof number_reads_back(max(minutes / 60, 0), 2)
  proof number_reads_back(max(minutes % 60, 0), 2)
  proof number_reads_back(max(ms / 1000 % 60, 0), 2)
  proof number_reads_back(max(ms % 1000, 0), 3)
  "{(minutes / 60).zero_pad(2)}:{(minutes % 60).zero_pad(2)}:{(ms / 1000 % 60).zero_pad(2)},{(ms % 1000).zero_pad(3)}"
}

spec fn spells(text: [u8], ms: Int) -> Bool {
  text.size == 12
    and text[2] == ':'
    and text[5] == ':'
    and text[8] == ','
    and text[..2].parse_digits(10) is some(hours)
    and text[3..5].parse_digits(10) is some(minutes)
    and minutes < 60
    and text[6..8].parse_digits(10) is some(seconds)
    and seconds < 60
    and text[9..].parse_digits(10) is some(thousandths)
    and ms == ((hours * 60 + minutes) * 60 + seconds) * 1000 + thousandths
}

// Reads a time such as 00:01:02,520 or 00:01:02.52.
pub fn read_clock(text: Str) -> Ms? {
  [hours, minutes, rest] = text.split(':').list() else return none
  (seconds, fraction) = rest.cut(if rest.has(',') { ',' } else { '.' })
  Ms.of(try clock_seconds(hours, minutes, seconds) * 1000 + try fraction_ms(fraction))
}

// Reads a clock time, a number of seconds such as 62.52, or a timecode such as 00:01:02:13.
pub fn Rate.read_time(self, text: Str) -> Ms? {
  match text.split(':').list() {
    [number] => {
      (digits, fraction) = number.cut('.')
      seconds = try Ms.of(try digits.parse_digits(10))
      Ms.of(seconds * 1000 + try fraction_ms(fraction))
    }
    [hours, minutes, seconds, frames] => {
      whole_seconds = try clock_seconds(hours, minutes, seconds)
      Ms.of(@time_of(whole_seconds * @nominal + try number_below(frames, @nominal)))
    }
    else => read_clock(text)
  }
}

pub const time_forms = "a time such as 00:01:02.520, 62.52 or the timecode 00:01:02:13"

fn clock_seconds(hours: Str, minutes: Str, seconds: Str) -> Int? {
  whole_minutes = (try number_below(hours, time_limit_hours)) * 60 + try number_below(minutes, 60)
  whole_minutes * 60 + try number_below(seconds, 60)
}

fn number_below(digits: Str, limit: Int) -> Int? {
  number = try digits.parse_digits(10)
  if number < limit { number } else { none }
}

// Reads the digits after a decimal point, to the nearest millisecond.
fn fraction_ms(fraction: Str?) -> Int? {
  digits = fraction else return 0
  if digits.is_empty() or not digits.bytes.all(byte => byte.is_digit()) { return none }
  ((try digits.pad_end(4, '0').first_bytes(4).parse_digits(10)) + 5) / 10
}
