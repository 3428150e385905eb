// Measures what the camera really sends, so that the reserve doesn't depend on the settings alone.
//
// It goes by the time that was filmed, since a pause says nothing about what will follow it.

import ./packet { Header }
import ./settings { Settings, reserve_window }

// A longer time than this from one picture to the next is a pause.
const longest_step = 1s

// What's recorded while the pictures go forward a second, which peak_bytes_per_second limits.
type Second {
  start: Duration,
  size: Int = 0,
  key_frame_gap: Duration = 0s,  // The most that the meter's was during this second.
}

pub type Meter {
  settings: Settings,
  last_picture: Duration? = none,    // When it's decoded.
  last_key_frame: Duration? = none,  // When it's shown, plus the pauses since then.
  key_frame_gap: Duration = 0s,      // What was filmed between the last two key frames.
  current: Second = Second { start: 0s },
  seconds: Deque<Second> = Deque(),  // The latest whole ones, up to the settings' window of them.
}

pub fn Meter.new(settings: Settings) -> Meter { Meter { settings } }

// Counts a packet that has been recorded.
pub fn Meter.add(edit self, header: Header, size: Size) {
  if header.kind is not :sound { @advance_to(header.decode_time()) }
  if header.kind is :key_frame { @add_key_frame(header.time) }
  @current.size += size
}

fn Meter.advance_to(edit self, now: Duration) {
  last = replace(edit @last_picture, now) else return @restart_second(now)
  if now - last > longest_step {
    @last_key_frame = @last_key_frame.map(time => time + (now - last))
    @restart_second(now)
  } else if now - @current.start >= 1s {
    @seconds.push_back(@current)
    if @seconds.size > whole_window(@settings).seconds() { @seconds.pop_front() }
    @current = Second { start: now, key_frame_gap: @key_frame_gap }
  }
}

// A second that was cut short would make the camera seem quieter than it is.
fn Meter.restart_second(edit self, now: Duration) {
  @current = Second { ..@current, start: now, size: 0 }
}

fn Meter.add_key_frame(edit self, time: Duration) {
  last = replace(edit @last_key_frame, time) else return
  @key_frame_gap = time - last
  @current.key_frame_gap = max(@current.key_frame_gap, @key_frame_gap)
}

// The bytes that the reserve will need, if the camera keeps to its recent average rate and its
// longest recent gap between key frames. If it keeps to its settings, they reserve at least that.
// There's no forecast until a whole second has been filmed.
pub fn Meter.forecast(self) -> Size? {
  if @seconds.is_empty() { return none }

  var size = 0, key_frame_interval = max(@settings.key_frame_interval, @current.key_frame_gap)
  for second in @seconds {
    size += second.size
    key_frame_interval = max(key_frame_interval, second.key_frame_gap)
  }

  at_same_rate(size, @seconds.size * 1s, whole_window(Settings { ..@settings, key_frame_interval }))
}

fn whole_window(settings: Settings) -> Duration { reserve_window(settings).round_up(1s) }

// Scales the bytes of one length of time to another. It stops at more than any store can spare.
fn at_same_rate(size: Int, measured: Duration, wanted: Duration) -> Size {
  scaled = size.mul_div(wanted.micros(), measured.micros(), :ceiling) else return Size.max_items()
  min(scaled, Size.max_items())
}
