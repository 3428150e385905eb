// The reserve of a store that's full of clips, with the hard camera. The model checks each mark.

import random
import sideline { Settings, Store }
import ./model/both { mark_in_both, record_in_both, release_in_both }
import ./model/model { Model }
import ./support/hard_camera { HardCamera, Trial, tick }
import ./support/packets { Packet }

// The volunteer marks all that they can, as soon as the camera has filmed a whole second. If its
// key frames are further apart than was promised, they wait for the second of those.
fn expect_reserve_is_kept(seed: u32, trial: Trial) {
  first_mark = (if trial.key_frame_seconds == 2 { 1s } else { trial.key_frame_seconds * 1s }) / tick
  var rng = random.new(seed)
  chunk_size = 1 + rng.below(30)
  reserve = rng.below(5)
  reserved_chunks = ((reserve + trial.key_frame_seconds + 1 + 1) * 24).ceil_div(chunk_size) + 1
  room = rng.below(reserved_chunks)
  settings = Settings {
    chunk_count: reserved_chunks + room,
    chunk_size,
    reserve: reserve * 1s,
    peak_bytes_per_second: trial.promised_rate,
    key_frame_interval: 2s,
    max_lag: 1s,
  }

  var store = Store.new(settings), model = Model { settings }
  var camera = HardCamera.new(edit rng, trial)
  for now in 0..120 {
    for packet in camera.film(edit rng, now) {
      record_in_both(edit store, edit model, packet)
      if now >= 4 {
        live = store.live() else panic("there's no live history")
        expect store.live_history() >= min(settings.reserve, live.end)
      }
    }

    if now >= first_mark {
      moment = (store.live()?.end else panic("there's no live history")) - rng.below(12) * tick
      mark_in_both(edit store, edit model, moment, moment)
    }

    if rng.below(30) == 0 and not model.kept.is_empty() {
      release_in_both(edit store, edit model, 0)
    }

    if now >= first_mark or (trial.promised_rate == 24 and trial.key_frame_seconds == 2) {
      expect store.room_for_clips() == room - model.pinned().size
    }
  }
}

test "clips never cut live history below the reserve, and get all the rest" (seed: u32) {
  set_time_limit(120s)
  expect_reserve_is_kept(seed, Trial {
    has_b_frames: each(false, true),
    has_pauses: each(false, true),
  })
}

test "clips never cut into the reserve of a camera that's steadily over its peak" (seed: u32) {
  set_time_limit(120s)
  expect_reserve_is_kept(seed, Trial {
    has_b_frames: each(false, true),
    has_pauses: each(false, true),
    promised_rate: 1,
  })
}

test "clips never cut into the reserve if key frames are steadily too far apart" (seed: u32) {
  set_time_limit(120s)
  expect_reserve_is_kept(seed, Trial {
    has_b_frames: each(false, true),
    has_pauses: each(false, true),
    promised_rate: [1, 24][seed % 2],
    key_frame_seconds: 3 + seed % 5,
  })
}

test "after a surge, a release gives back all that the reserve can spare" (seed: u32) {
  set_time_limit(120s)
  var rng = random.new(seed)
  chunk_size = 1 + rng.below(30)
  reserve = 1 + rng.below(4)
  surge = 2 + rng.below(3)
  reserved_chunks = ((reserve + 2 + 1 + 1) * 24 * surge).ceil_div(chunk_size) + 1
  room = rng.below(8)
  settings = Settings {
    chunk_count: reserved_chunks + room,
    chunk_size,
    reserve: reserve * 1s,
    peak_bytes_per_second: 24,
  }

  var store = Store.new(settings), model = Model { settings }
  var camera = HardCamera.new(edit rng, Trial { has_b_frames: seed % 2 == 0, has_pauses: false })

  // Clips fill the store for half a minute, and then the camera is busy for over a window.
  for now in 0..160 + rng.below(8) {
    for packet in camera.film(edit rng, now) {
      size = packet.bytes.size * if now < 120 { 1 } else { surge }
      record_in_both(edit store, edit model, Packet { ..packet, bytes: List.filled(size, u8(1)) })
    }

    if now < 120 and now % 8 == 0 and store.live() is some(live) {
      mark_in_both(edit store, edit model, max(live.start, live.end - 2s), live.end)
    }
  }

  while not model.kept.is_empty() {
    release_in_both(edit store, edit model, rng.below(model.kept.size))
    expect store.room_for_clips() == max(0, room - model.pinned().size)
  }
}
