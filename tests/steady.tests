// Steady cameras, which repeat the same sizes and timing from each key frame to the next.

import random
import sideline { Header, Kind, NoRoom, Settings, Store }
import ./support/recorder { Recorder, tick }

fn with_large_key_frames(peak_bytes_per_second: Int) -> Recorder {
  var recorder = Recorder.with_settings(Settings {
    chunk_count: 256,
    chunk_size: 128 << 10,
    reserve: 45s,
    peak_bytes_per_second,
    key_frame_interval: 10s,
    longest_jump: 10s,
  })

  recorder.picture = List.filled(4_000, u8(1))
  recorder.key_picture = List.filled(400_000, u8(3))
  recorder
}

fn Recorder.expect_reserve_from(edit self, now: Duration, has_sound: Bool) {
  for number in now / tick..600s / tick {
    @film(number * tick, (number + 1) * tick, has_sound)
    expect @store.live_history() >= 45s
  }
}

test "a clip can't take the reserve of a camera with large key frames" {
  (peak, has_sound, now, from, too_late, to) =
    each((150_000, true, 300s, 100s, 259s, 240s), (130_000, false, 309s, 110s, 291s, 270s))

  var recorder = with_large_key_frames(peak)
  recorder.film(0s, now, has_sound)
  expect recorder.store.mark(from, too_late) fails NoRoom(_)
  expect recorder.store.book(from, too_late) fails NoRoom(_)
  expect recorder.store.mark(from, to).number == 1
  recorder.expect_reserve_from(now, has_sound)
}

// The reserve needs 56 seconds from a key frame, which take 62 chunks. The shorter pause halves a
// cycle, so the average has six key frames in 57 seconds, which take one chunk more.
test "a camera with large key frames keeps its reserve's room after a pause or lost frames" {
  (is_lost, from, to, room) =
    each((false, 280s, 290s, 194), (false, 285s, 290s, 193), (true, 299.2s, 299.2s, 194))

  var recorder = with_large_key_frames(130_000)
  recorder.film(0s, from, has_sound: false)
  if is_lost { recorder.offer(:frame, 1h) }
  recorder.film(to, 309.6s, has_sound: false)
  expect recorder.store.room_for_clips() == room
}

// Repeated, the frames at 1.08s and 0.04s would fall in one second, and take it over the peak.
test "the reserve wins for a camera that looks steady, though it has kept to its settings so far" {
  var recorder = Recorder.new()
  for number in 0..30 {
    time = number * tick
    recorder.picture =
      List.filled(if time == 0.04s or time == 1.08s { 1_900_000 } else { 1_000 }, u8(1))
    recorder.film(time, time + tick, has_sound: false)
  }

  expect recorder.store.room_for_clips() == 132
  recorder.offer(:key_frame, 1.2s)
  expect recorder.store.room_for_clips() == 66 and recorder.dropped.is_empty()
}

// Clock is when the last picture was decoded.
data Sent { header: Header, size: Size, clock: Duration }

// Films from 0s, for long enough that any store below goes round. A cycle may have pauses, frames
// that are shown before its key frame, and sound that's ahead or behind.
fn film_steadily(edit rng: random.Rng) -> List<Sent> {
  paces: [[Duration]] = [[0.25s], [0.1s, 0.3s], [0.7s, 1s], [0.2s, 0.2s, 0.2s, 1.5s]]
  steps = paces[rng.below(4)]
  longest_lead = [0s, 0.2s, 0.9s, 2s][rng.below(4)]
  sound_offset = [0s, -0.4s, 0.4s, 2s][rng.below(4)]
  has_sound = rng.below(3) > 0
  var cycle = List<Sent>(), period = 0s
  for number in 0..1 + rng.below(12) {
    kind = if number == 0 { Kind.key_frame } else { :frame }
    decode_lead = longest_lead * rng.below(2)
    picture = Header { kind, time: period + decode_lead, duration: tick, decode_lead }
    largest = if number == 0 or rng.below(6) == 0 { 100 } else { 5 }
    cycle.push(Sent { header: picture, size: 1 + rng.below(largest), clock: period })
    sound = Header { kind: :sound, time: period + sound_offset, duration: tick }
    if has_sound {
      cycle.push(Sent { header: sound, size: 1 + rng.below(5), clock: period })
    }

    period += steps[rng.below(steps.size)]
  }

  List.filled_by((30s / period + 6) * cycle.size, i => {
    var sent = cycle[i % cycle.size]
    sent.header.time += period * (i / cycle.size)
    sent.clock += period * (i / cycle.size)
    sent
  })
}

fn roomy_settings(edit rng: random.Rng) -> Settings {
  Settings {
    chunk_count: 5_000,
    chunk_size: 4 + rng.below(8),
    reserve: rng.below(100) * 0.1s,
    peak_bytes_per_second: 1 + rng.below(100),
    key_frame_interval: [0.5s, 2s, 5s][rng.below(3)],
    max_lag: [0.5s, 1s][rng.below(2)],
  }
}

// Frames that are shown before the first key frame are rejected.
fn offer(edit store: Store, sent: Sent) {
  store.record(sent.header, List.filled(sent.size, u8(1))) catch :needs_key_frame {}
}

// Returns the packet after which the reserve is given the fewest chunks, and how many a store needs
// for a clip to just fit then. It waits for two key frames and a whole second.
fn best_time_to_mark(settings: Settings, film: [Sent]) -> (Int, Int) {
  var store = Store.new(settings), key_frames = 0, most_room = 0, best = (0, 0)
  for index, sent in film[..film.size / 2] {
    offer(edit store, sent)
    if sent.header.kind == :key_frame { key_frames += 1 }
    live = store.live() else continue
    if key_frames < 2 or sent.clock < 1s or store.room_for_clips() <= most_room { continue }
    most_room = store.room_for_clips()
    clip = store.mark(live.end, live.end)
    best = (index, settings.chunk_count - store.room_for_clips())
    store.release(clip)
  }

  best
}

test "whenever clips are marked or booked, a steady camera keeps its reserve" (seed: u32) {
  set_time_limit(120s)
  var rng = random.new(seed)
  film = film_steadily(edit rng)
  settings = roomy_settings(edit rng)
  (first_mark, chunk_count) = best_time_to_mark(settings, film)
  var store = Store.new(Settings { ..settings, chunk_count })
  for index, sent in film {
    offer(edit store, sent)
    if index < first_mark { continue }
    live = store.live() else panic("there's no live history")
    expect store.live_history() >= min(settings.reserve, live.end - film[0].header.time)
    _ = store.mark(live.end, live.end) catch NoRoom(_) { continue }
    _ = store.book(live.end, live.end + 1s) catch NoRoom(_) { continue }
  }
}

// The sound that comes with a rejected frame counts as if it came with the last picture accepted.
fn as_recorded(film: [Sent]) -> List<Sent> {
  var recorded = List<Sent>(), clock = 0s
  for sent in film {
    if sent.header.kind == :frame and sent.header.time < film[0].header.time { continue }
    if sent.header.kind != :sound { clock = sent.clock }
    recorded.push(Sent { ..sent, clock })
  }

  recorded
}

// Raises the peak and the lag to just what a film needs. It has nothing new after 60 packets.
fn allow_for(edit settings: Settings, film: [Sent]) {
  for index, sent in film.first_items(60) {
    size = film[index..].filter(later => later.clock < sent.clock + 1s).sum(later => later.size)
    settings.peak_bytes_per_second = max(settings.peak_bytes_per_second, size)
    settings.max_lag = max(settings.max_lag, (sent.header.time - sent.clock).abs() + tick + 1us)
  }
}

test "a steady camera at the limits of its settings has all the room that they leave" (seed: u32) {
  set_time_limit(120s)
  var rng = random.new(seed)
  film = film_steadily(edit rng)
  var settings = Settings { ..roomy_settings(edit rng), peak_bytes_per_second: 1, max_lag: 1us }
  settings.key_frame_interval = film.filter(sent => sent.header.kind == :key_frame)[1].clock
  allow_for(edit settings, film)
  allow_for(edit settings, as_recorded(film))
  var store = Store.new(settings)
  for sent in film {
    offer(edit store, sent)
    expect store.room_for_clips() == settings.chunk_count - settings.reserved_chunks()
  }
}
