// The store against the model, with a camera that misbehaves and a volunteer who tries anything.

import random
import sideline { Settings, Store }
import ./model/bad_camera { next_packet }
import ./model/both {
  book_in_both, expect_bookings, expect_clips, mark_in_both, release_in_both,
  stop_or_cancel_in_both, trim_in_both,
}
import ./model/model { Model }
import ./model/room { room_for_clips }
import ./support/packets { offer }

test "the store agrees with a plain list of packets" (seed: u32) {
  set_time_limit(120s)
  expect_agreement(seed, has_bad_stamps: each(false, true), has_bookings: false)
}

test "the store agrees with a plain list of packets when clips are booked" (seed: u32) {
  set_time_limit(120s)
  expect_agreement(seed, has_bad_stamps: seed % 2 == 0, has_bookings: true)
}

test "the store agrees with a plain list of packets when clips are booked and trimmed" (seed: u32) {
  set_time_limit(120s)
  expect_agreement(seed, has_bad_stamps: seed % 2 == 0, has_bookings: true, has_trims: true)
}

fn expect_agreement(seed: u32, has_bad_stamps: Bool, has_bookings: Bool, has_trims: Bool = false) {
  var rng = random.new(seed)
  max_lag = (1 + rng.below(4)) * 1s
  settings = Settings {
    chunk_count: 12 + rng.below(if has_bookings { 36 } else { 12 }),
    chunk_size: 2 + rng.below(6),
    reserve: [0s, 2s, 2s, 2s, 4.5s, 7s, 10s][rng.below(7)],
    peak_bytes_per_second: 1,
    max_lag,
    longest_jump: if has_bad_stamps { max_lag * 2 + (1 + rng.below(3)) * 1s } else { none },
  }

  var store = Store.new(settings), model = Model { settings }
  for _ in 0..120 {
    action = rng.below(if has_bookings { 25 } else { 20 })
    if has_trims and rng.below(8) == 0 {
      try_trim(edit store, edit model, edit rng)
    } else if action < 15 {
      var packet = next_packet(edit rng, model)
      if has_bad_stamps and rng.below(10) == 0 { packet.header.time += (rng.below(40) - 10) * 1s }
      if has_bad_stamps and rng.below(30) == 0 { packet.header.duration *= 4 }
      expect offer(edit store, packet) == model.record(packet)
    } else if action < 19 {
      to = (store.live()?.end else 0s) + (1 - rng.below(20)) * 0.5s
      mark_in_both(edit store, edit model, to + (1 - rng.below(10)) * 0.5s, to)
    } else if action > 20 {
      try_bookings(edit store, edit model, edit rng)
    } else if not model.kept.is_empty() {
      release_in_both(edit store, edit model, rng.below(model.kept.size))
    }

    expect store.live() == model.live()
    expect store.room_for_clips() == room_for_clips(model)
    expect_clips(store, model)
    expect_bookings(store, model)
  }

  // No packet that was recorded after a clip was marked should have been in it.
  for kept in model.kept {
    now = model.footage(kept.span.start, kept.span.end)
    expect now.map(each => each.packet) == kept.recorded.map(each => each.packet)
  }
}

fn try_trim(edit store: Store, edit model: Model, edit rng: random.Rng) {
  if model.kept.is_empty() { return }
  index = rng.below(model.kept.size)
  span = model.kept[index].span
  choices = span.length() / 1s + 4
  from = span.start + (rng.below(choices) - 1) * 0.5s
  trim_in_both(edit store, edit model, index, from, span.end - (rng.below(choices) - 1) * 0.5s)
}

fn try_bookings(edit store: Store, edit model: Model, edit rng: random.Rng) {
  if rng.below(5) > 0 {
    from = (store.live()?.end else 0s) + (1 - rng.below(10)) * 0.5s
    book_in_both(edit store, edit model, from, from + (rng.below(30) - 1) * 0.5s)
  } else if rng.choice(model.bookings.last_items(3)) is some(booking) {
    stop_or_cancel_in_both(edit store, edit model, booking, is_stop: rng.below(2) == 0)
  }
}
