// Measures the bytes that are recorded while the pictures go forward a second, which is what
// peak_bytes_per_second limits.

import ../settings { Settings, Window, reserve_window }
import ./recent { Recent }

pub type Rate { pub readonly bytes_this_second: Int = 0, recent: Recent<Int> }

pub fn Rate.new(settings: Settings) -> Rate {
  Rate { recent: Recent.new(reserve_window(settings).whole_seconds) }
}

pub fn Rate.add(edit self, size: Size) { @bytes_this_second += size }

pub fn Rate.end_second(edit self) {
  @recent.add(@bytes_this_second)
  @bytes_this_second = 0
}

// A second that was cut short would make the camera seem quieter than it is.
pub fn Rate.discard_second(edit self) { @bytes_this_second = 0 }

// The bytes of a window at the recent average rate. There's none until a whole second has ended.
pub fn Rate.at_average(self, window: Window) -> Size? {
  if @recent.readings.is_empty() { return none }

  var total = 0
  for bytes in @recent.readings { total += bytes }
  scale(total, @recent.readings.size, window)
}

// The bytes of a window at the rate of the busiest recent second.
pub fn Rate.at_busiest(self, window: Window) -> Size {
  var busiest = 0
  for bytes in @recent.readings { busiest = max(busiest, bytes) }
  scale(busiest, 1, window)
}

// Scales the bytes of some seconds to a window. It stops at more than any store can spare.
fn scale(bytes: Int, seconds: Int, window: Window) -> Size {
  scaled = bytes.mul_div(window.whole_seconds, seconds, :ceiling) else return Size.max_items()
  min(scaled, Size.max_items())
}
