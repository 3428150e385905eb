// Forecasts the reserve from what the camera really sends, and not from the settings alone.
//
// It divides the recording into whole seconds and pauses, and tells three measures about them. They
// go by the time that was filmed, since a pause says nothing about what will follow it.

import ./meter/cycles { Cycles }
import ./meter/gaps { Gaps, is_pause }
import ./meter/rate { Rate }
import ./packet { Header, Span }
import ./settings { Settings, Window, reserve_window }

pub type Meter {
  settings: Settings,
  rate: Rate,
  gaps: Gaps,
  cycles: Cycles,
  pictures: Span? = none,  // From the first one's decoding to the last one's.
  second_start: Duration = 0s,
}

pub fn Meter.new(settings: Settings) -> Meter {
  Meter {
    settings,
    rate: Rate.new(settings),
    gaps: Gaps.new(settings),
    cycles: Cycles.new(settings),
  }
}

// Counts a packet that has been recorded.
pub fn Meter.add(edit self, header: Header, size: Size) {
  if header.kind is not :sound { @advance_to(header) }
  @rate.add(size)
  @cycles.add(header, size)
}

// Counts a frame that was rejected because it's shown before the key frame that recording started
// from. Later cycles will have such frames.
pub fn Meter.add_leading_frame(edit self, header: Header, size: Size) { @cycles.add(header, size) }

pub fn Meter.note_lost_picture(edit self) { @cycles.interrupt() }

fn Meter.advance_to(edit self, picture: Header) {
  now = picture.decode_time()
  if @pictures is none { @restart_second(now) }
  so_far = @pictures else Span { start: now, end: now }
  @pictures = Span { ..so_far, end: now }

  step = Span { start: so_far.end, end: now }
  if is_pause(step) {
    @restart_second(now)
    @cycles.interrupt()
  } else if now - @second_start >= 1s {
    @end_second(now)
  }

  @gaps.advance(step)
  if picture.kind is :key_frame { @gaps.add_key_frame(picture, step) }
}

fn Meter.restart_second(edit self, now: Duration) {
  @rate.discard_second()
  @second_start = now
}

fn Meter.end_second(edit self, now: Duration) {
  @rate.end_second()
  @gaps.end_second()
  @cycles.end_second()
  @second_start = now
}

// The bytes that the reserve will need, if the camera keeps to its recent average rate and its
// longest recent gap between key frames. If it keeps to its settings, they reserve at least that.
// There's no forecast until a whole second has been filmed.
pub fn Meter.average_forecast(self) -> Size? { @rate.at_average(@measured_window()) }

// The bytes that the reserve will need, if the camera repeats its cycle from one key frame to the
// next. That's enough for a steady camera, however unevenly its bytes come.
pub fn Meter.cycle_forecast(self) -> Size {
  if @cycles.is_steady and @has_shown_its_rate() { return @cycles.first_need }

  // Otherwise one cycle may mislead, as a short one before a change of scene does. So this goes by
  // the quietest of them, and never assumes more than the busiest second's rate.
  min(@cycles.least_need(), @rate.at_busiest(@measured_window()))
}

// Until then, a camera that starts with a burst of key frames may yet keep to its peak.
fn Meter.has_shown_its_rate(self) -> Bool {
  @rate.bytes_this_second > @settings.peak_bytes_per_second
    or (@pictures is some(span) and span.length() >= 1s)
}

// The reserve's window, allowing for key frames that are further apart than the settings say.
fn Meter.measured_window(self) -> Window {
  key_frame_interval = max(@settings.key_frame_interval, @gaps.longest())
  reserve_window(Settings { ..@settings, key_frame_interval })
}
