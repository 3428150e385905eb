// Bad time stamps and long pauses, on a store of the size that README.md gives.

import sideline { Clip, Header, Kind, Rejected, Settings, Span, Store }

const tick = 40ms

data Dropped { kind: Kind, time: Duration, reason: Rejected }

type Recorder {
  store: Store,
  picture: List<u8> = List.filled(60_000, u8(1)),
  sound: List<u8> = List.filled(600, u8(2)),
  dropped: List<Dropped> = [],
}

fn Recorder.new(longest_jump: Duration? = 10s) -> Recorder {
  settings = Settings {
    chunk_count: 256,
    reserve: 60s,
    peak_bytes_per_second: 2_000_000,
    longest_jump,
  }

  Recorder { store: Store.new(settings) }
}

fn Recorder.offer(edit self, kind: Kind, time: Duration) {
  bytes = if kind is :sound { @sound[..] } else { @picture[..] }
  @store.record(Header { kind, time, duration: tick }, bytes) catch reason {
    @dropped.push(Dropped { kind, time, reason })
  }
}

fn Recorder.film(edit self, from: Duration, to: Duration, has_sound: Bool = true) {
  for number in from / tick..to / tick {
    time = number * tick
    @offer(if time % 2s == 0s { :key_frame } else { :frame }, time)
    if has_sound { @offer(:sound, time) }
  }
}

fn Recorder.pictures_and_sounds(self, clip: Clip) -> (Int, Int) {
  var pictures = 0, sounds = 0
  sideline.each_packet(@store.slices(clip), (header, _) => {
    if header.kind is :sound { sounds += 1 } else { pictures += 1 }
  })

  (pictures, sounds)
}

fn too_far_ahead(kind: Kind, time: Duration, greatest: Duration) -> Dropped {
  Dropped { kind, time, reason: :too_far_ahead(greatest) }
}

fn waiting_frames(first: Duration, count: Size) -> List<Dropped> {
  List.filled_by(count, i => Dropped {
    kind: :frame,
    time: first + i * tick,
    reason: :needs_key_frame,
  })
}

test "a packet that's stamped an hour ahead is dropped, and recording carries on" {
  kind = each(Kind.frame, Kind.sound)
  var recorder = Recorder.new()
  recorder.film(0s, 60s)
  recorder.offer(kind, 3660s)
  expect recorder.store.live() == Span { start: 0s, end: 59.96s }

  recorder.film(60s, 300s)
  expect recorder.store.live() == Span { start: 124s, end: 299.96s }
  expect recorder.dropped == [too_far_ahead(kind, 3660s, 59.96s)]
  clip = recorder.store.mark(280s, 290s)
  expect recorder.pictures_and_sounds(clip) == (251, 251)
}

test "a frame with a bad stamp costs the frames up to the next key frame" {
  var recorder = Recorder.new()
  recorder.film(0s, 61s)
  recorder.offer(:frame, 3661s)
  recorder.offer(:sound, 61s)
  recorder.film(61.04s, 70s)
  expect recorder.store.live() == Span { start: 0s, end: 69.96s }
  expect recorder.dropped == [too_far_ahead(:frame, 3661s, 60.96s)] + waiting_frames(61.04s, 24)
}

test "half time costs its first packet, and the frames that depend on it" {
  has_sound = each(true, false)
  var recorder = Recorder.new()
  recorder.film(0s, 10s, has_sound)
  recorder.film(610s, 620s, has_sound)
  expect recorder.dropped == [too_far_ahead(:key_frame, 610s, 9.96s)] + waiting_frames(610.04s, 49)
  clip = recorder.store.mark(613s, 615s)
  expect clip.span.start == 612s
  expect recorder.pictures_and_sounds(clip) == (76, if has_sound { 76 } else { 0 })
}

test "half time costs nothing if the longest jump is left out" {
  var recorder = Recorder.new(longest_jump: none)
  recorder.film(0s, 10s)
  recorder.film(610s, 620s)
  expect recorder.dropped.is_empty()
}

test "the longest jump is accepted, and a microsecond more isn't" {
  var exact = Recorder.new(), over = Recorder.new()
  exact.film(0s, 10s)
  exact.offer(:key_frame, 19.96s)
  expect exact.dropped.is_empty()

  over.film(0s, 10s)
  over.offer(:key_frame, 19.960001s)
  expect over.dropped == [too_far_ahead(:key_frame, 19.960001s, 9.96s)]
}

test "a bad stamp doesn't vouch for another that comes later" {
  var recorder = Recorder.new()
  recorder.film(0s, 10s)
  recorder.offer(:sound, 3660s)
  recorder.film(10s, 12s)
  recorder.offer(:sound, 3661s)
  recorder.film(12s, 14s)
  expect recorder.dropped
    == [too_far_ahead(:sound, 3660s, 9.96s), too_far_ahead(:sound, 3661s, 11.96s)]
}
