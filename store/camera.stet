// What it means for a camera to keep to its settings. Only claims use these terms. They work in
// microseconds, since a Duration's arithmetic stops at the ends of its range.

import ./footage { Packet, decoded_at, ends_at }
import ./packet { Header }
import ./settings { Settings }

const second = 1_000_000

// The clock says how far the pictures had got when each packet was recorded.
pub spec fn keeps_to(settings: Settings, recording: [Packet], clock: [Int]) -> Bool {
  is_clock_of(recording, clock)
    and keeps_rate(recording, clock, settings.peak_bytes_per_second)
    and keeps_lag(recording, clock, settings.max_lag.micros())
    and keeps_key_frames(recording, clock, settings.key_frame_interval.micros())
}

// A booking needs only this much of that, so it allows for pauses and for missing key frames.
pub spec fn has_kept_to_peak(settings: Settings, recording: [Packet]) -> Bool {
  opaque

  any clock: [Int] { keeps_peak(settings, recording, clock) }
}

pub spec fn keeps_peak(settings: Settings, recording: [Packet], clock: [Int]) -> Bool {
  is_clock_of(recording, clock) and keeps_rate(recording, clock, settings.peak_bytes_per_second)
}

// Sound doesn't move the clock, except before the first picture.
spec fn is_clock_of(recording: [Packet], clock: [Int]) -> Bool {
  clock.size == recording.size
    and (every j in 0..clock.size {
      every i in 0..j { clock[i] <= clock[j] }
    })
    and every i, packet in recording {
      if packet.header.kind is :sound {
        (every j in 0..i { recording[j].header.kind is :sound }) or clock[i] == clock[i - 1]
      } else {
        clock[i] == decoded_at(packet.header).micros()
      }
    }
}

spec fn keeps_rate(recording: [Packet], clock: [Int], peak: Int) -> Bool {
  clock.size == recording.size and every last in 0..clock.size {
    every first in 0..=last {
      if clock[last] - clock[first] < second { size_of(recording[first..last + 1]) <= peak }
    }
  }
}

// Sound that's too far behind is rejected, so this only has to rule out what's too far ahead.
spec fn keeps_lag(recording: [Packet], clock: [Int], max_lag: Int) -> Bool {
  clock.size == recording.size and every i, packet in recording {
    reach = if packet.header.kind is :sound { ends_at(packet.header) } else { packet.header.time }
    reach.micros() - clock[i] < max_lag
  }
}

// Two packets in a row can have these times, if the camera keeps to max_lag and sends a picture at
// least once a second.
pub spec fn may_send_next(settings: Settings, previous: Duration, next: Duration) -> Bool {
  max_lag = settings.max_lag.micros()
  any clock: Int, step: Int {
    0 <= step <= second
      and (previous.micros() - clock).abs() < max_lag
      and (next.micros() - (clock + step)).abs() < max_lag
  }
}

// From the first key frame to the latest picture, no moment is far from the key frame before it.
spec fn keeps_key_frames(recording: [Packet], clock: [Int], interval: Int) -> Bool {
  now = clock.last() else return true
  every moment: Int {
    if moment <= now and has_key_frame(recording, Int.min_value(), moment) {
      has_key_frame(recording, moment - interval, moment)
    }
  }
}

pub spec fn has_key_frame(recording: [Packet], from: Int, to: Int) -> Bool {
  any packet in recording {
    packet.header.kind is :key_frame and from <= packet.header.time.micros() <= to
  }
}

pub spec fn size_of(packets: [Packet]) -> Int { packets.sum(packet => packet.bytes.size) }

// The rate limits the bytes of any number of seconds at the end of the recording.
pub proof fn last_seconds_fit(
  recording: [Packet],
  clock: [Int],
  peak: Int,
  first: Int,
  seconds: Int,
) {
  require is_clock_of(recording, clock) and keeps_rate(recording, clock, peak)
  require 0 <= first < clock.size and clock[clock.size - 1] - clock[first] < seconds * second
  claim size_of(recording[first..]) <= seconds * peak
  decreases clock.size - first

  // Take off the first second, which has no more than the peak, and do the same for the rest.
  if clock[first..].find_where(time => time - clock[first] >= second) is some(count) {
    next = first + count
    last_seconds_fit(recording, clock, peak, next, seconds - 1)
    prove size_of(recording[first..(next - 1) + 1]) <= peak
  }
}

// The rate holds of all but the last packet, and of that packet alone.
pub proof fn kept_peak_before(settings: Settings, recording: [Packet], last: Packet, clock: [Int]) {
  require keeps_peak(settings, recording + [last], clock)
  claim keeps_peak(settings, recording, clock[..recording.size])
  claim has_kept_to_peak(settings, recording) and last.bytes.size <= settings.peak_bytes_per_second
}

// The clock ends at the last picture.
pub proof fn clock_is_at_last_picture(recording: [Packet], clock: [Int], picture: Int) {
  require is_clock_of(recording, clock)
  require 0 <= picture < recording.size and recording[picture].header.kind is not :sound
  claim any packet in recording {
    packet.header.kind is not :sound and decoded_at(packet.header).micros() == clock[clock.size - 1]
  }

  last = recording.find_last_where(packet => packet.header.kind is not :sound) else return
  prove every i in last..clock.size { clock[i] == clock[last] }
}

// A camera can meet those terms. This one sends a picture and its sound in each second, for as long
// as you like, and every third picture is a key frame.
pub proof fn a_steady_camera_keeps_to(settings: Settings, recording: [Packet]) {
  require settings.peak_bytes_per_second == 8
  require settings.key_frame_interval == 3s and settings.max_lag == 1s
  require every i, packet in recording {
    Header { kind, time, duration, decode_lead } = packet.header
    packet.bytes.size == 4
      and kind == (if i % 2 == 1 { :sound } else if i % 6 == 0 { :key_frame } else { :frame })
      and time.micros() == i / 2 * second
      and duration == 0.5s
      and decode_lead == 0s
  }

  claim keeps_to(settings, recording, recording.map(packet => packet.header.time.micros()))

  clock = recording.map(packet => packet.header.time.micros())

  prove every moment: Int {
    if clock.size > 0 and 0 <= moment <= clock[clock.size - 1] {
      has_key_frame(recording, moment - 3 * second, moment)
    }
  } by {
    key = moment / (3 * second) * 6
    prove key < recording.size and recording[key].header.kind is :key_frame
  }
}
