// Clips that are booked before they end.

import random
import sideline { Booking, Clip, Header, NoRoom, NotWaiting, Settings, Span, Store }
import ./support/hard_camera { HardCamera, Trial }
import ./support/packets { shown }
import ./support/recorder { Recorder, tick }
import ./support/small_store { at, film, small }

fn after_a_minute(chunk_count: Int = 256) -> Recorder {
  var recorder = Recorder.new(chunk_count: chunk_count)
  recorder.film(0s, 60s)
  expect recorder.store.room_for_clips() == chunk_count - 124
  recorder
}

// Films up to and including the picture at a moment, and expects that a booking is still waiting.
fn Recorder.film_until_sound_at(edit self, from: Duration, moment: Duration, booking: Booking) {
  @film(from, moment)
  @film(moment, moment + tick, has_sound: false)
  expect @store.status(booking) is :waiting
}

fn Recorder.whole_clip(self, booking: Booking) -> Clip {
  :saved(clip) = @store.status(booking) else panic("the booking isn't saved whole")
  expect clip.number == booking.number and clip.span == booking.span
  clip
}

test "a booking waits with its room set aside, and is saved when its end is live" {
  var recorder = after_a_minute()
  booking = recorder.store.book(45s, 65s)
  expect booking.number == 1 and booking.span == Span { start: 44s, end: 65s }
  for number in 60s / tick..65s / tick {
    expect recorder.store.bookings() == [booking] and recorder.store.room_for_clips() == 92
    recorder.film(number * tick, (number + 1) * tick)
  }

  recorder.film_until_sound_at(65s, 65s, booking)
  expect recorder.store.room_for_clips() == 92 and recorder.store.clips().is_empty()
  recorder.offer(:sound, 65s)
  clip = recorder.whole_clip(booking)
  expect recorder.store.clips() == [clip] and recorder.store.bookings().is_empty()
  expect recorder.pictures_and_sounds(clip) == (526, 526) and recorder.store.room_for_clips() == 101
  expect recorder.store.slices(clip) == recorder.store.replay(45s, 65s)

  recorder.film(65.04s, 300s)
  expect recorder.pictures_and_sounds(clip) == (526, 526)
  expect recorder.store.live() == Span { start: 146s, end: 299.96s }
  recorder.store.release(clip)
  expect recorder.store.status(booking) is :gone
}

test "with no sound, a booking is saved once max_lag has passed" {
  var recorder = Recorder.new()
  recorder.film(0s, 60s, has_sound: false)
  booking = recorder.store.book(45s, 65s)
  recorder.film(60s, 66s, has_sound: false)
  expect recorder.store.status(booking) is :waiting
  recorder.offer(:key_frame, 66s)
  expect recorder.pictures_and_sounds(recorder.whole_clip(booking)) == (526, 0)
}

test "a booking is refused if it needs one chunk more than the room" {
  var recorder = after_a_minute(163)
  expect recorder.store.book(45s, 65s) fails NoRoom { needed: 40, room: 39 }
  expect recorder.store.room_for_clips() == 39 and recorder.store.bookings().is_empty()
}

test "a mark can share a booking's chunks, but can't take what's set aside" {
  var recorder = after_a_minute(164)
  booking = recorder.store.book(45s, 65s)
  expect recorder.store.room_for_clips() == 0
  expect recorder.store.mark(10s, 11s) fails NoRoom { needed: 2, room: 0 }
  marked = recorder.store.mark(50s, 55s)
  expect marked.number == 2

  recorder.film(60s, 300s)
  clip = recorder.whole_clip(booking)
  expect recorder.store.clips() == [clip, marked]
  expect recorder.pictures_and_sounds(clip) == (526, 526) and recorder.store.room_for_clips() == 9
  expect recorder.store.live() == Span { start: 210s, end: 299.96s }
}

test "a booking that ends in half time is saved by the first key frame after it" {
  var recorder = after_a_minute()
  booking = recorder.store.book(45s, 65s)
  recorder.film(60s, 62s)
  recorder.film(662s, 664s)
  expect recorder.dropped[0].time == 662s and recorder.dropped[0].reason == :too_far_ahead(61.96s)
  expect recorder.store.status(booking) is :waiting
  recorder.offer(:key_frame, 664s)
  clip = recorder.whole_clip(booking)
  recorder.offer(:sound, 664s)
  recorder.film(664.04s, 666s)
  expect clip.span == Span { start: 44s, end: 65s }
  expect recorder.pictures_and_sounds(clip) == (450, 450)
}

test "a booking is refused as a mark is, and saved at once if its end is live" {
  var empty = Recorder.new()
  expect empty.store.book(0s, 5s) fails :no_history

  var recorder = after_a_minute()
  edit store = recorder.store
  expect store.book(60s, 65s) fails :not_recorded_yet(59.96s)
  expect store.book(50s, 49s) fails :backwards
  expect store.book(70s, 65s) fails :backwards
  expect store.book(-1s, 65s) fails :too_old(0s)
  expect store.book(45s, 3600s) fails NoRoom { needed: 6_782, room: 132 }
  expect store.book(45s, (1 << 60) * 1us) fails NoRoom { needed: 2_199_023_255_466, room: 132 }
  expect store.mark(45s, 65s) fails :not_recorded_yet(59.96s)

  booking = store.book(45s, 55s)
  clip = recorder.whole_clip(booking)
  expect clip.number == 1 and recorder.pictures_and_sounds(clip) == (276, 276)
  expect recorder.store.room_for_clips() == 115
}

test "a camera that exceeds its settings cuts a booking short when the room runs out" {
  var recorder = after_a_minute(164)
  booking = recorder.store.book(45s, 65s)
  recorder.picture = List.filled(180_000, u8(3))
  recorder.film(60s, 63.76s)
  expect recorder.store.status(booking) is :waiting
  recorder.offer(:frame, 63.76s)
  :cut_short(clip) = recorder.store.status(booking) else panic("there was no room")
  recorder.offer(:sound, 63.76s)
  recorder.film(63.8s, 70s)
  expect recorder.dropped.is_empty() and recorder.store.clips() == [clip]
  expect clip.number == 1 and clip.span == Span { start: 44s, end: 63.72s }
  expect recorder.pictures_and_sounds(clip) == (494, 494)
  expect recorder.store.slices(clip) == recorder.store.replay(44s, 63.72s)
}

test "a camera that exceeds its settings has its booking saved whole, if there's room to spare" {
  var recorder = after_a_minute()
  booking = recorder.store.book(45s, 65s)
  recorder.picture = List.filled(180_000, u8(3))
  recorder.film(60s, 70s)
  expect recorder.dropped.is_empty()
  expect recorder.pictures_and_sounds(recorder.whole_clip(booking)) == (526, 526)
}

test "bookings share what's set aside, and cancelling one gives back what it added" {
  var recorder = after_a_minute()
  first = recorder.store.book(45s, 65s)
  expect recorder.store.room_for_clips() == 92
  second = recorder.store.book(50s, 63s)
  expect recorder.store.room_for_clips() == 92
  third = recorder.store.book(55s, 70s)
  expect recorder.store.room_for_clips() == 83
  expect recorder.store.bookings() == [first, second, third]

  recorder.store.cancel(third)
  expect recorder.store.status(third) is :gone and recorder.store.room_for_clips() == 92
  expect recorder.store.cancel(third) fails NotWaiting { number: 3 }
  expect recorder.store.stop(third) fails NotWaiting { number: 3 }

  recorder.film_until_sound_at(60s, 63s, second)
  recorder.offer(:sound, 63s)
  expect recorder.pictures_and_sounds(recorder.whole_clip(second)) == (326, 326)
  expect recorder.store.bookings() == [first] and recorder.store.room_for_clips() == 92

  recorder.film(63.04s, 65.04s)
  expect recorder.store.clips().map(clip => clip.number) == [1, 2]
  expect recorder.store.room_for_clips() == 101
  expect recorder.store.mark(50s, 51s).number == 4
}

test "stopping a booking saves what's live" {
  var recorder = after_a_minute()
  booking = recorder.store.book(45s, 65s)
  recorder.film(60s, 62s)
  clip = recorder.store.stop(booking)
  expect clip.number == 1 and clip.span == Span { start: 44s, end: 61.96s }
  expect recorder.pictures_and_sounds(clip) == (450, 450) and recorder.store.room_for_clips() == 105

  expect recorder.store.stop(booking) fails NotWaiting { number: 1 }
  expect recorder.store.cancel(booking) fails NotWaiting { number: 1 }
  expect recorder.store.status(booking) == :cut_short(clip) and recorder.store.clips() == [clip]
  expect recorder.pictures_and_sounds(clip) == (450, 450) and recorder.store.room_for_clips() == 105
}

// This doesn't work out the allowance. The volunteer books and marks all that they can.
test "a camera that keeps to its settings loses neither a booking nor its reserve" (seed: u32) {
  set_time_limit(120s)
  has_trims = each(false, true)
  var rng = random.new(seed)
  var settings = Settings {
    chunk_count: 1000,
    chunk_size: 1 + rng.below(30),
    reserve: rng.below(5) * 1s,
    peak_bytes_per_second: 24,
  }

  settings.chunk_count = settings.reserved_chunks() + (150 + rng.below(300)) / settings.chunk_size
  var store = Store.new(settings), waiting = List<Booking>()
  var camera = HardCamera.new(edit rng, Trial {
    has_b_frames: each(false, true),
    has_pauses: each(false, true),
  })

  for now in 0..120 {
    for packet in camera.film(edit rng, now) {
      store.record(packet.header, packet.bytes)
      live = store.live() else {
        expect now < 4 and waiting.is_empty()
        continue
      }

      expect store.live_history() >= min(settings.reserve, live.end)
      for booking in waiting { expect_on_course(store, booking, live.end) }
      waiting.retain(booking => booking.span.end > live.end)
    }

    live = store.live() else continue
    if rng.below(8) == 0 {
      for clip in store.clips() { store.release(clip) }
    }

    if has_trims and rng.choice(store.clips()) is some(clip) {
      _ = store.trim(clip, clip.span.end, clip.span.end)
    }

    from = max(live.start, live.end - rng.below(12) * hard_camera.tick)
    waiting.push(
      store.book(from, live.end + (1 + rng.below(16)) * hard_camera.tick)
    ) catch NoRoom(_) {}
    for _ in 0..3 {
      moment = live.start + live.length() * rng.below(101) / 100
      _ = store.mark(moment, moment) catch NoRoom(_) { continue }
    }
  }
}

fn expect_on_course(store: Store, booking: Booking, live_end: Duration) {
  footage = store.replay(booking.span.start, min(booking.span.end, live_end))
  if booking.span.end > live_end {
    expect store.status(booking) is :waiting
  } else {
    expect store.status(booking) is :saved(clip) and store.slices(clip) == footage
  }
}

test "a booking keeps the sound that was recorded ahead of its key frame" {
  var store = Store.new(small(20))
  store.record(at(:sound, -1), "too soon")
  store.record(at(:sound, 0), "an early sound..")
  store.record(at(:key_frame, 0), "K000")
  booking = store.book(0s, 1s)

  // It pins three chunks, and three seconds are set aside.
  expect store.room_for_clips() == 6
  film(edit store, 1, 99)
  :saved(clip) = store.status(booking) else panic("its end is live")
  expect shown(store.slices(clip)) == "K000 an early sound.. f001 s001"
}

test "a packet may use all that's set aside and all the room, and a byte more cuts every booking" {
  (size, waiting) = each((48, 2), (49, 0))
  var store = Store.new(small(15))
  film(edit store, 0, 0)
  _ = store.book(0s, 1s)
  _ = store.book(0s, 2s)
  expect store.room_for_clips() == 2

  // A packet that's rejected opens no chunk.
  expect store.record(at(:sound, 0), "x".repeat(99)) fails :out_of_order(_)
  expect store.bookings().size == 2

  store.record(at(:sound, 1), "x".repeat(size))
  expect store.bookings().size == waiting and store.clips().size == 2 - waiting
  for clip in store.clips() { expect shown(store.slices(clip)) == "K000 s000" }
}

test "a waiting booking's footage stays live, while older footage is overwritten" {
  var store = Store.new(small(20))
  film(edit store, 0, 40)
  booking = store.book(39s, 48s)
  expect store.room_for_clips() == 0
  film(edit store, 41, 47)
  expect store.bookings() == [booking] and store.live() == Span { start: 30s, end: 47s }
  expect store.replay(39s, 47s).size == 18
}

test "a booking whose allowance is more than can be counted is refused" {
  ages = (1 << 60) * 1us
  var store =
    Store.new(Settings { ..small(9), chunk_size: 1 << 16, peak_bytes_per_second: 1 << 16 })
  store.record(Header { kind: :key_frame, time: -ages, duration: 0s }, "K")
  expect store.book(-ages, ages) fails NoRoom { needed: 2_305_843_009_217, room: 1 }
}
