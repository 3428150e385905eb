// Steady cameras, which repeat the same sizes and timing from each key frame to the next.

import sideline { NoRoom, Settings, Store }
import ./recorder { Recorder, tick }

test "a clip can't take the reserve of a camera with large key frames" {
  (peak_bytes_per_second, has_sound, now, from, too_late, to) =
    each((150_000, true, 300s, 100s, 259s, 240s), (130_000, false, 309s, 110s, 291s, 270s))

  var recorder = Recorder {
    store: Store.new(Settings {
      chunk_count: 256,
      chunk_size: 128 << 10,
      reserve: 45s,
      peak_bytes_per_second,
      key_frame_interval: 10s,
      longest_jump: 10s,
    }),
    picture: List.filled(4_000, u8(1)),
    key_picture: List.filled(400_000, u8(3)),
    key_frame_interval: 10s,
  }

  recorder.film(0s, now, has_sound)
  expect recorder.store.mark(from, too_late) fails NoRoom(_)
  expect recorder.store.book(from, too_late) fails NoRoom(_)
  expect recorder.store.mark(from, to).number == 1
  for number in now / tick..600s / tick {
    recorder.film(number * tick, (number + 1) * tick, has_sound)
    expect recorder.store.live_history() >= 45s
  }
}
