// Measures what the camera really sends, so that the reserve doesn't depend on the settings alone.
//
// It goes by the time that was filmed, since a pause says nothing about what will follow it.

import ./packet { Header }
import ./settings { Settings, reserve_window }

// A longer time than this from one picture to the next is a pause.
const longest_step = 1s

// What's recorded while the pictures go forward a second, which peak_bytes_per_second limits.
type Second { start: Duration, size: Int = 0 }

pub type Meter {
  settings: Settings,
  last_picture: Duration? = none,  // When it's decoded.
  current: Second = Second { start: 0s },
  seconds: Deque<Second> = Deque(),  // The latest whole ones, up to the reserve's window of them.
}

pub fn Meter.new(settings: Settings) -> Meter { Meter { settings } }

// Counts a packet that has been recorded.
pub fn Meter.add(edit self, header: Header, size: Size) {
  if header.kind is not :sound { @add_picture(header) }
  @current.size += size
}

fn Meter.add_picture(edit self, header: Header) {
  now = header.decode_time()
  is_filming = @last_picture is some(last) and now - last <= longest_step
  @last_picture = now
  if not is_filming {
    // A second that was cut short would make the camera seem quieter than it is.
    @current = Second { start: now }
  } else if now - @current.start >= 1s {
    @seconds.push_back(replace(edit @current, Second { start: now }))
    while @seconds.size > @window().seconds() { @seconds.pop_front() }
  }
}

fn Meter.window(self) -> Duration { reserve_window(@settings).round_up(1s) }

// The bytes that the reserve's window will take, if the camera goes on as it has lately. For one
// that keeps to its settings, that's no more than they reserve.
pub fn Meter.forecast(self) -> Size {
  if @seconds.is_empty() { return 0 }
  at_same_rate(@seconds.map(second => second.size).sum(), @seconds.size * 1s, @window())
}

// Scales the bytes of one length of time to another. It stops at more than any store can spare.
fn at_same_rate(size: Int, measured: Duration, wanted: Duration) -> Size {
  scaled = size.mul_div(wanted.micros(), measured.micros(), :ceiling) else return Size.max_items()
  min(scaled, Size.max_items())
}
