// The longest jump, and what it makes of bad time stamps and long pauses.

import random
import sideline { Header, Kind, Rejected, Settings, Span, Store }
import ./support/hard_camera { HardCamera, Trial }
import ./support/packets { Packet, offer, packets_in }
import ./support/recorder { Dropped, Recorder, tick, too_far_ahead, waiting_frames }
import ./support/small_store { at, film, film_reordered, small }

test "a packet that's stamped an hour ahead is dropped, and recording carries on" {
  kind = each(Kind.frame, Kind.sound)
  var recorder = Recorder.new()
  recorder.film(0s, 60s)
  recorder.offer(kind, 3660s)
  expect recorder.store.live() == Span { start: 0s, end: 59.96s }

  recorder.film(60s, 300s)
  expect recorder.store.live() == Span { start: 124s, end: 299.96s }
  expect recorder.dropped == [too_far_ahead(kind, 3660s, 59.96s)]
  clip = recorder.store.mark(280s, 290s)
  expect recorder.pictures_and_sounds(clip) == (251, 251)
}

test "a frame with a bad stamp costs the frames up to the next key frame" {
  var recorder = Recorder.new()
  recorder.film(0s, 61s)
  recorder.offer(:frame, 3661s)
  recorder.offer(:sound, 61s)
  recorder.film(61.04s, 70s)
  expect recorder.store.live() == Span { start: 0s, end: 69.96s }
  expect recorder.dropped == [too_far_ahead(:frame, 3661s, 60.96s)] + waiting_frames(61.04s, 24)
}

test "a bad stamp costs only the frames that need it, with the shortest jump and lagging sound" {
  expect Recorder.new(longest_jump: 0.5s) fails :jump_too_short(3s)
  var recorder = Recorder.new(longest_jump: 3s)
  recorder.sound_lag = 0.8s
  recorder.film(0s, 61s)
  booking = recorder.store.book(50s, 70s)
  recorder.offer(:frame, 3661s)
  recorder.film(61s, 900s)
  expect recorder.dropped == [too_far_ahead(:frame, 3661s, 60.96s)] + waiting_frames(61s, 25)
  expect recorder.store.status(booking) is :saved(clip)
    and clip.span == Span { start: 50s, end: 70s }
  expect recorder.store.mark(800s, 820s).number == 2
}

test "half time costs its first packet, and the frames that depend on it" {
  has_sound = each(true, false)
  var recorder = Recorder.new()
  recorder.film(0s, 10s, has_sound)
  recorder.film(610s, 620s, has_sound)
  expect recorder.dropped == [too_far_ahead(:key_frame, 610s, 9.96s)] + waiting_frames(610.04s, 49)
  clip = recorder.store.mark(613s, 615s)
  expect clip.span.start == 612s
  expect recorder.pictures_and_sounds(clip) == (76, if has_sound { 76 } else { 0 })
}

test "half time costs no frames if a sound or an extra key frame is sent first" {
  kind = each(Kind.sound, Kind.key_frame)
  var recorder = Recorder.new()
  recorder.film(0s, 60s)
  recorder.offer(kind, 179.96s)
  recorder.film(180s, 190s)
  expect recorder.dropped == [too_far_ahead(kind, 179.96s, 59.96s)]
  clip = recorder.store.mark(180.5s, 185s)
  expect clip.span == Span { start: 180s, end: 185s }
  expect recorder.pictures_and_sounds(clip) == (126, 126)
}

test "half time costs nothing if the longest jump is left out" {
  var recorder = Recorder.new(longest_jump: none)
  recorder.film(0s, 10s)
  recorder.film(610s, 620s)
  expect recorder.dropped.is_empty()
}

test "the longest jump is accepted, and a microsecond more isn't" {
  var exact = Recorder.new(), over = Recorder.new()
  exact.film(0s, 10s)
  exact.offer(:key_frame, 19.96s)
  expect exact.dropped.is_empty()

  over.film(0s, 10s)
  over.offer(:key_frame, 19.960001s)
  expect over.dropped == [too_far_ahead(:key_frame, 19.960001s, 9.96s)]
}

test "a bad stamp doesn't vouch for another that comes later" {
  var recorder = Recorder.new()
  recorder.film(0s, 10s)
  recorder.offer(:sound, 3660s)
  recorder.film(10s, 12s)
  recorder.offer(:sound, 3661s)
  recorder.film(12s, 14s)
  expect recorder.dropped
    == [too_far_ahead(:sound, 3660s, 9.96s), too_far_ahead(:sound, 3661s, 11.96s)]
}

test "a sound that lasts an hour is bad timing, and recording carries on" {
  var recorder = Recorder.new()
  recorder.film(0s, 60s)
  recorder.offer(:sound, 60s, duration: 1h)
  recorder.film(60s, 300s)
  expect recorder.dropped == [Dropped { kind: :sound, time: 60s, reason: :bad_timing }]
  expect recorder.store.live() == Span { start: 124s, end: 299.96s }
}

test "only a sound is limited, and only if it lasts longer than a longest jump that's set" {
  (kind, duration, has_limit, is_accepted) = each(
    (Kind.sound, 10s, true, true),
    (Kind.sound, 10s + 1us, true, false),
    (Kind.sound, 1h, false, true),
    (Kind.key_frame, 1h, true, true),
  )

  var recorder = Recorder.new(longest_jump: if has_limit { 10s } else { none })
  recorder.film(0s, 60s)
  recorder.offer(kind, 60s, duration)
  expect recorder.dropped.is_empty() == is_accepted
}

test "a sound whose bad stamp is believed leaves no live history once it's overwritten" {
  var recorder = Recorder.new()
  recorder.offer(:sound, 3600s)
  expect recorder.dropped.is_empty()
  recorder.film(0s, 60s)
  expect recorder.store.live() == Span { start: 0s, end: 59.96s }

  recorder.film(60s, 300s)
  expect recorder.dropped.size == 7_500
  expect recorder.dropped.all(each => each.kind is :sound and each.reason is :out_of_order(_))
  expect recorder.store.live() is none
  expect recorder.store.mark(280s, 290s) fails :no_history
}

test "if the sound's clock restarts, the next long pause ends the pictures" {
  var recorder = Recorder.new()
  recorder.film(0s, 60s)
  recorder.sound_lag = 60s
  recorder.film(60s, 100s)
  expect recorder.dropped.size == 1_000
  expect recorder.dropped.all(each => each.kind is :sound and each.reason is :out_of_order(_))

  recorder.dropped.clear()
  recorder.film(220s, 240s)
  key_frames = List.filled_by(10, i => 220s + i * 2s)
  expect recorder.dropped == key_frames.flat_map(time => {
    greatest = if time == 220s { 99.96s } else { time - 60s - tick }
    [too_far_ahead(:key_frame, time, greatest)] + waiting_frames(time + tick, 49)
  })

  expect recorder.store.live() == Span { start: 0s, end: 99.96s }
}

fn store_with_shortest_jump(max_lag: Duration) -> Store {
  settings = Settings {
    chunk_count: 99,
    chunk_size: 8,
    reserve: 2s,
    peak_bytes_per_second: 50,
    max_lag,
  }

  for tenths in 1..100 {
    return Store.new(Settings { ..settings, longest_jump: tenths * 100ms }) catch _ { continue }
  }

  panic("no longest jump was accepted")
}

// The camera's leads, lags and steps are often as long as they may be.
test "with any jump that's accepted, a bad stamp costs only the frames that need it" (seed: u32) {
  var rng = random.new(seed)
  max_lag = [0.1s, 0.5s, 1s, 3s][rng.below(4)]
  lags = [0s, max_lag / 2, max_lag - 1us]
  sound_lag = lags[rng.below(3)]
  decode_lead = lags[rng.below(3)]
  var store = store_with_shortest_jump(max_lag), now = 0s
  var follows_good_packet = false, has_lost_picture = false
  for number in 0..100 {
    now += [tick, 1s][rng.below(2)]
    kind = if number % 7 == 0 { Kind.key_frame } else { :frame }
    picture = Header { kind, time: now + decode_lead, duration: tick, decode_lead }
    for header in [picture, Header { kind: :sound, time: now - sound_lag, duration: tick }] {
      is_spoiled = follows_good_packet and rng.below(15) == 0
      follows_good_packet = not is_spoiled
      if is_spoiled {
        expect store.record(Header { ..header, time: header.time + 1h }, "x") fails _
        if header.kind != :sound { has_lost_picture = true }
      } else if header.kind == :frame and has_lost_picture {
        expect store.record(header, "x") fails :needs_key_frame
      } else {
        expect store.record(header, "x") succeeds
        if header.kind == :key_frame { has_lost_picture = false }
      }
    }
  }
}

// This doesn't use the rule for what's too far ahead. It knows which packets it has spoiled.
test "a lone bad stamp costs only its packet, and frames up to the next key frame" (seed: u32) {
  set_time_limit(120s)
  var rng = random.new(seed)
  var store = Store.new(Settings {
    chunk_count: 60,
    chunk_size: 8,
    reserve: 2s,
    peak_bytes_per_second: 24,
    longest_jump: 3s,
  })

  var camera =
    HardCamera.new(edit rng, Trial { has_b_frames: each(false, true), has_pauses: false })
  var follows_good_packet = false, playable_from: Duration? = none
  for now in 0..120 {
    for packet in camera.film(edit rng, now) {
      Header { kind, time, .. } = packet.header
      if follows_good_packet and rng.below(15) == 0 {
        header = Header { ..packet.header, time: time + [5s, 1h, 99_999h][rng.below(3)] }
        expect_dropped_without_trace(edit store, Packet { ..packet, header })
        follows_good_packet = false
        if kind != :sound { playable_from = none }
        continue
      }

      if kind == :key_frame and playable_from is none { playable_from = time }
      is_playable = kind != :frame or (playable_from is some(from) and from <= time)
      expect offer(edit store, packet) == if is_playable { :accepted } else { :otherwise_rejected }
      follows_good_packet = true
    }
  }
}

fn expect_dropped_without_trace(edit store: Store, packet: Packet) {
  before = (store.live(), live_packets(store), store.room_for_clips())
  expect offer(edit store, packet) is not :accepted
  expect (store.live(), live_packets(store), store.room_for_clips()) == before
}

fn live_packets(store: Store) -> List<Packet> {
  live = store.live() else return []
  packets_in(store.replay(live.start, live.end))
}

fn with_longest_jump(longest_jump: Duration) -> Store {
  Store.new(Settings { ..small(12), longest_jump })
}

test "any other reason for rejection is given ahead of a jump" {
  (header, size, reason) = each(
    (at(:sound, 99), 0, Rejected.empty),
    (at(:key_frame, 99), 89, Rejected.too_large(88)),
    (Header { ..at(:sound, 99), duration: 0s }, 1, Rejected.bad_timing),
    (Header { ..at(:frame, 99), decode_lead: 99s }, 1, Rejected.out_of_order(at(:frame, 1))),
  )

  var store = with_longest_jump(5s)
  film(edit store, 0, 1)
  expect store.record(header, "x".repeat(size)) fails Rejected(given) and given == reason

  // That packet was still offered, so the next one isn't alone.
  expect store.record(at(:sound, 104), "s104") succeeds
}

test "an empty frame costs no others, however far ahead it is" {
  var store = with_longest_jump(5s)
  film(edit store, 0, 0)
  expect store.record(at(:frame, 99), "") fails :empty
  expect store.record(at(:frame, 1), "f001") succeeds
}

test "nothing is too far ahead until a packet has been accepted" {
  var store = with_longest_jump(5s)
  expect store.record(at(:frame, 0), "f000") fails :needs_key_frame
  expect store.record(at(:key_frame, 99), "K099") succeeds
}

test "a jump goes by when pictures are shown, and not by when they're decoded" {
  var store = with_longest_jump(5s)
  film_reordered(edit store, -1, ["K0", "P3", "B1"])
  expect film_reordered(edit store, 2, ["P9"]) fails :too_far_ahead(3s)
  expect film_reordered(edit store, 2, ["B2"]) fails :needs_key_frame
  expect film_reordered(edit store, 3, ["K8"]) succeeds
}

test "a jump can be longer than any Duration" {
  ages = (1 << 60) * 1us
  var store = with_longest_jump(ages)
  store.record(Header { kind: :key_frame, time: -ages, duration: 0s }, "K")
  expect store.record(
    Header { kind: :key_frame, time: 1us, duration: 0s },
    "K",
  ) fails :too_far_ahead(_)
}

test "the longest jump has to be more than zero" {
  settings = Settings { ..small(10), longest_jump: each(0s, -1us) }
  expect Store.new(settings) fails :not_positive("longest_jump")
}

test "the longest jump has to be at least twice the lag, and a second more" {
  (max_lag, shortest) = each((1s, 3s), (0.1s, 1.2s))
  settings = Settings { ..small(10), max_lag, longest_jump: each(1us, 0.5s, shortest - 1us) }
  expect Store.new(settings) fails :jump_too_short(given) and given == shortest
  expect Store.new(Settings { ..settings, longest_jump: shortest }) succeeds
}

test "any other reason to refuse settings is given ahead of a short jump" {
  settings = Settings {
    chunk_count: 100,
    reserve: 60s,
    peak_bytes_per_second: 2_000_000,
    longest_jump: 0.5s,
  }

  expect Store.new(settings) fails :too_few_chunks(124)
  expect Store.new(Settings { ..settings, peak_bytes_per_second: 1 << 62 }) fails :too_much_memory
}
