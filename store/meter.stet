// Measures what the camera really sends, so that the reserve doesn't depend on the settings alone.
//
// It goes by the time that was filmed, since a pause says nothing about what will follow it.

import ./cycles { Cycles }
import ./meter/gaps { Gaps, is_pause }
import ./packet { Header, Span }
import ./settings { Settings, Window, reserve_window }

// What's recorded while the pictures go forward a second, which peak_bytes_per_second limits.
type Second {
  start: Duration,
  size: Int = 0,
  cycle_need: Size? = none,  // The latest cycle's, when this second ended.
}

pub type Meter {
  settings: Settings,
  gaps: Gaps,
  cycles: Cycles,
  pictures: Span? = none,  // From the first one's decoding to the last one's.
  current: Second = Second { start: 0s },
  seconds: Deque<Second> = Deque(),  // The latest whole ones, up to the settings' window of them.
}

pub fn Meter.new(settings: Settings) -> Meter {
  Meter { settings, gaps: Gaps.new(settings), cycles: Cycles.new(settings) }
}

// Counts a packet that has been recorded.
pub fn Meter.add(edit self, header: Header, size: Size) {
  if header.kind is not :sound { @advance_to(header) }
  @current.size += size
  @cycles.add(header, size)
}

// Counts a frame that was rejected because it's shown before the key frame that recording started
// from. Later cycles will have such frames.
pub fn Meter.add_leading_frame(edit self, header: Header, size: Size) { @cycles.add(header, size) }

pub fn Meter.note_lost_picture(edit self) { @cycles.interrupt() }

fn Meter.advance_to(edit self, picture: Header) {
  now = picture.decode_time()
  if @pictures is none { @restart_second(now) }
  so_far = @pictures else Span { start: now, end: now }
  @pictures = Span { ..so_far, end: now }

  step = Span { start: so_far.end, end: now }
  if is_pause(step) {
    @restart_second(now)
    @cycles.interrupt()
  } else if now - @current.start >= 1s {
    @end_second(now)
  }

  @gaps.advance(step)
  if picture.kind is :key_frame { @gaps.add_key_frame(picture, step) }
}

fn Meter.end_second(edit self, now: Duration) {
  @seconds.push_back(Second { ..@current, cycle_need: @cycles.latest_need })
  if @seconds.size > reserve_window(@settings).whole_seconds { @seconds.pop_front() }
  @current = Second { start: now }
  @gaps.end_second()
}

// A second that was cut short would make the camera seem quieter than it is.
fn Meter.restart_second(edit self, now: Duration) {
  @current = Second { ..@current, start: now, size: 0 }
}

// The bytes that the reserve will need, if the camera keeps to its recent average rate and its
// longest recent gap between key frames. If it keeps to its settings, they reserve at least that.
// There's no forecast until a whole second has been filmed.
pub fn Meter.forecast(self) -> Size? {
  if @seconds.is_empty() { return none }

  var size = 0
  for second in @seconds { size += second.size }
  at_same_rate(size, @seconds.size, @measured_window())
}

// The bytes that the reserve will need, if the camera repeats its cycle from one key frame to the
// next. That's enough for a steady camera, however unevenly its bytes come.
pub fn Meter.cycle_forecast(self) -> Size {
  if @cycles.is_steady and @has_shown_its_rate() { return @cycles.first_need }

  // Otherwise one cycle may mislead, as a short one before a change of scene does. So this goes by
  // the quietest of them, and never assumes more than the busiest second's rate.
  var least = @cycles.latest_need else @cycles.first_need, busiest = 0
  for second in @seconds {
    least = min(least, second.cycle_need else least)
    busiest = max(busiest, second.size)
  }

  min(least, at_same_rate(busiest, 1, @measured_window()))
}

// Until then, a camera that starts with a burst of key frames may yet keep to its peak.
fn Meter.has_shown_its_rate(self) -> Bool {
  @current.size > @settings.peak_bytes_per_second
    or (@pictures is some(span) and span.length() >= 1s)
}

// The reserve's window, allowing for key frames that are further apart than the settings say.
fn Meter.measured_window(self) -> Window {
  key_frame_interval = max(@settings.key_frame_interval, @gaps.longest())
  reserve_window(Settings { ..@settings, key_frame_interval })
}

// Scales the bytes of some seconds to a window. It stops at more than any store can spare.
fn at_same_rate(size: Int, seconds: Int, window: Window) -> Size {
  scaled = size.mul_div(window.whole_seconds, seconds, :ceiling) else return Size.max_items()
  min(scaled, Size.max_items())
}
