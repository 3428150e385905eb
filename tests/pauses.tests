// Live history and the room for clips after a pause.

import random
import sideline { Header, Kind, NoRoom, Settings, Span, Store }
import ./support/packets { shown }
import ./support/recorder { Dropped, Recorder }
import ./support/small_store { film, small }

test "half time costs no room, even if the first pictures after it are decoded before it" {
  var recorder = Recorder.new()
  recorder.decode_lead = 80ms
  recorder.sound_lag = 80ms
  recorder.film(0s, 300s)

  recorder.decode_lead = each(80ms, 120.08s)
  recorder.offer(:sound, 419.88s)
  recorder.film(420s, 420.08s)
  recorder.decode_lead = 80ms
  recorder.film(420.08s, 450s)
  expect recorder.dropped
    == [Dropped { kind: :sound, time: 419.88s, reason: :too_far_ahead(299.96s) }]
  expect recorder.store.room_for_clips() == 132
  expect recorder.store.mark(435s, 445s).span == Span { start: 434s, end: 445s }
  expect recorder.store.room_for_clips() == 115
}

test "a pause of just over a second costs no room, even if it fits in a lead of less than one" {
  var recorder = Recorder.new()
  recorder.picture = List.filled(79_400, u8(1))
  recorder.film(0s, 10s)
  recorder.decode_lead = 0.97s
  recorder.offer(:key_frame, 10.97s)
  expect recorder.store.room_for_clips() == 132
  recorder.decode_lead = 0s
  recorder.offer(:frame, 11.01s)
  expect recorder.store.room_for_clips() == 132 and recorder.dropped.is_empty()
}

// Two stores get the same packets, and only one has pauses. The camera is at its peak or over it,
// and a chunk is a byte, so any cost shows. Its key frames may be further apart than was promised.
test "no pause costs any room, however many pictures after it are decoded before it" (seed: u32) {
  set_time_limit(120s)
  var rng = random.new(seed)
  tick = [40ms, 250ms][rng.below(2)]
  cycle = [tick, 1s, 2s, 5s][rng.below(4)]
  settings = Settings {
    chunk_count: 2_000,
    chunk_size: 1,
    reserve: rng.below(8) * 1s,
    peak_bytes_per_second: [1, 2 * (1s / tick)][rng.below(2)],
    max_lag: [0.5s, 1s, 3s][rng.below(3)],
  }

  var unpaused = Store.new(settings), store = Store.new(settings)
  var paused = 0s, decoding_paused = 0s, decoding_resumes = 0, next_key = 0s, decode_lead = 0s
  for number in 0..20s / tick {
    now = number * tick
    if now >= 1s and number > decoding_resumes and rng.below(4s / tick) == 0 {
      paused += [1s - tick + 1us, 1.5s, 2.5s, 2m][rng.below(4)]
      decoding_resumes = number + rng.below(4)
    }

    if number == decoding_resumes { decoding_paused = paused }
    kind = if now + decode_lead >= next_key { Kind.key_frame } else { :frame }
    picture = Header { kind, time: now + decode_lead, duration: tick, decode_lead }
    sound = Header { kind: :sound, time: now, duration: tick }
    unpaused.record(picture, "p")
    unpaused.record(sound, "s")
    longer_lead = decode_lead + paused - decoding_paused
    store.record(Header { ..picture, time: picture.time + paused, decode_lead: longer_lead }, "p")
    store.record(Header { ..sound, time: now + paused }, "s")
    expect store.room_for_clips() >= unpaused.room_for_clips()
    if kind == :key_frame {
      next_key += cycle
      if cycle > tick { decode_lead = rng.below(0.5s / tick) * tick }
    }
  }
}

test "resuming with a key frame keeps the reserve, and resuming just after one does not" {
  (kind, least) = each((Kind.key_frame, 62.68s), (Kind.frame, 53s))
  var recorder = Recorder.with_settings(Settings {
    chunk_count: 256,
    reserve: 60s,
    peak_bytes_per_second: 1_515_000,
    key_frame_interval: 10s,
  })

  recorder.film(0s, 200s)
  _ = recorder.store.mark(40s, 143s)
  recorder.film(200s, 400s)
  recorder.offer(kind, 520.04s)
  recorder.offer(:sound, 520.04s)
  var history = recorder.store.live_history()
  for number in 520.08s / 40ms..700s / 40ms {
    recorder.film(number * 40ms, (number + 1) * 40ms, has_sound: false)
    history = min(history, recorder.store.live_history())
    recorder.offer(:sound, number * 40ms)
  }

  expect history == least and recorder.dropped.is_empty()
}

test "a clip that a busy camera has no room for is still refused after half time" {
  var store = Store.new(Settings { ..small(12), peak_bytes_per_second: 1 })
  film(edit store, 0, 30)
  _ = store.mark(24s, 27s)
  expect store.mark(27s, 30s) fails NoRoom { needed: 3, room: 0 }
  film(edit store, 600, 601)
  expect store.mark(27s, 30s) fails NoRoom { needed: 3, room: 0 }
}

test "a pause counts as history, and a clip from inside it starts at the key frame before" {
  var store = Store.new(small(20))
  film(edit store, 0, 1)
  film(edit store, 600, 601)
  expect store.live_history() == 601s
  expect shown(store.replay(300s, 600s)) == "K000 s000 f001 s001 K600 s600"
}
