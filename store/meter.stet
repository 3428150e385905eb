// Measures what the camera really sends, so that the reserve doesn't depend on the settings alone.
//
// It goes by the time that was filmed, since a pause says nothing about what will follow it.

import ./cycles { Cycles }
import ./packet { Header }
import ./settings { Settings, Window, reserve_window }

// A longer time than this from one picture to the next is a pause.
const longest_step = 1s

// What's recorded while the pictures go forward a second, which peak_bytes_per_second limits.
type Second {
  start: Duration,
  size: Int = 0,
  key_frame_gap: Duration = 0s,  // The most that the meter's was during this second.
  cycle_need: Size? = none,      // The latest cycle's, when this second ended.
}

// A key frame's lead has a pause in it, if it's decoded before one and shown after it. The time
// since the picture before it was decoded limits how long that pause can be.
type Lead { length: Duration, longest_pause: Duration }

pub type Meter {
  settings: Settings,
  cycles: Cycles,
  first_picture: Duration? = none,  // These two are when they're decoded.
  last_picture: Duration? = none,
  last_key_frame: Duration? = none,  // When it's shown, plus the pauses since then.
  key_frame_gap: Duration = 0s,      // What was filmed between the last two key frames.
  key_frame_time: Duration? = none,  // When the last is shown.
  uncounted_lead: Lead? = none,      // Its lead, while that's left out of the gap.
  current: Second = Second { start: 0s },
  seconds: Deque<Second> = Deque(),  // The latest whole ones, up to the settings' window of them.
}

pub fn Meter.new(settings: Settings) -> Meter { Meter { settings, cycles: Cycles.new(settings) } }

// Counts a packet that has been recorded.
pub fn Meter.add(edit self, header: Header, size: Size) {
  previous_picture = @last_picture else header.decode_time()
  if header.kind is not :sound { @advance_to(header.decode_time()) }
  if header.kind is :key_frame { @add_key_frame(header, previous_picture) }
  @current.size += size
  @cycles.add(header, size)
}

// Counts a frame that was rejected because it's shown before the key frame that recording started
// from. Later cycles will have such frames.
pub fn Meter.add_leading_frame(edit self, header: Header, size: Size) { @cycles.add(header, size) }

pub fn Meter.note_lost_picture(edit self) { @cycles.interrupt() }

fn Meter.advance_to(edit self, now: Duration) {
  @first_picture = @first_picture else now
  last = replace(edit @last_picture, now) else return @restart_second(now)
  if now - last > longest_step {
    @skip_pause(last, now)
  } else if now - @current.start >= 1s {
    @seconds.push_back(Second { ..@current, cycle_need: @cycles.latest_need })
    if @seconds.size > reserve_window(@settings).whole_seconds { @seconds.pop_front() }
    @current = Second { start: now, key_frame_gap: @key_frame_gap }
  }

  if @key_frame_time is some(shown) and shown <= now and @uncounted_lead.take() is some(lead) {
    @set_gap(@key_frame_gap + lead.length)
  }
}

fn Meter.skip_pause(edit self, start: Duration, end: Duration) {
  // A lead that the pause interrupts only counts if it's too short to have had the pause in it.
  if @uncounted_lead.take() is some(lead)
      and lead.length < longest_step
      and lead.longest_pause < end - start {
    @set_gap(@key_frame_gap + lead.length)
  }

  // The last key frame belongs after the pause if it's shown nearer to its end than to its start,
  // and later than an ordinary lead would put it.
  shown = @key_frame_time else start
  is_shown_after = shown - start >= max(end - shown, @settings.max_lag)
  paused_since = if is_shown_after { max(0s, end - shown) } else { end - start }
  @last_key_frame = @last_key_frame.map(time => time + paused_since)
  @restart_second(end)
  @cycles.interrupt()
}

// A second that was cut short would make the camera seem quieter than it is.
fn Meter.restart_second(edit self, now: Duration) {
  @current = Second { ..@current, start: now, size: 0 }
}

fn Meter.add_key_frame(edit self, header: Header, previous_picture: Duration) {
  @key_frame_time = header.time
  last = replace(edit @last_key_frame, header.time) else return
  lead = Lead { length: header.decode_lead, longest_pause: header.time - previous_picture }
  may_have_pause = lead.longest_pause > longest_step
  @uncounted_lead = if may_have_pause { lead } else { none }
  @set_gap((if may_have_pause { header.decode_time() } else { header.time }) - last)
}

fn Meter.set_gap(edit self, gap: Duration) {
  @key_frame_gap = gap
  @current.key_frame_gap = max(@current.key_frame_gap, gap)
}

// The bytes that the reserve will need, if the camera keeps to its recent average rate and its
// longest recent gap between key frames. If it keeps to its settings, they reserve at least that.
// There's no forecast until a whole second has been filmed.
pub fn Meter.forecast(self) -> Size? {
  if @seconds.is_empty() { return none }

  var size = 0
  for second in @seconds { size += second.size }
  at_same_rate(size, @seconds.size, @measured_window())
}

// The bytes that the reserve will need, if the camera repeats its cycle from one key frame to the
// next. That's enough for a steady camera, however unevenly its bytes come.
pub fn Meter.cycle_forecast(self) -> Size {
  if @cycles.is_steady and @has_shown_its_rate() { return @cycles.first_need }

  // Otherwise one cycle may mislead, as a short one before a change of scene does. So this goes by
  // the quietest of them, and never assumes more than the busiest second's rate.
  var least = @cycles.latest_need else @cycles.first_need, busiest = 0
  for second in @seconds {
    least = min(least, second.cycle_need else least)
    busiest = max(busiest, second.size)
  }

  min(least, at_same_rate(busiest, 1, @measured_window()))
}

// Until then, a camera that starts with a burst of key frames may yet keep to its peak.
fn Meter.has_shown_its_rate(self) -> Bool {
  @current.size > @settings.peak_bytes_per_second
    or (@first_picture is some(first) and @last_picture is some(last) and last - first >= 1s)
}

fn Meter.measured_window(self) -> Window {
  var key_frame_interval = max(@settings.key_frame_interval, @current.key_frame_gap)
  for second in @seconds {
    key_frame_interval = max(key_frame_interval, second.key_frame_gap)
  }

  reserve_window(Settings { ..@settings, key_frame_interval })
}

// Scales the bytes of some seconds to a window. It stops at more than any store can spare.
fn at_same_rate(size: Int, seconds: Int, window: Window) -> Size {
  scaled = size.mul_div(window.whole_seconds, seconds, :ceiling) else return Size.max_items()
  min(scaled, Size.max_items())
}
