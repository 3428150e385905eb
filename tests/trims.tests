// Trimming saved clips.

import sideline { Clip, Header, NoRoom, NotSaved, Span, Store }
import ./support/packets { packets_in, shown }
import ./support/recorder { Recorder }
import ./support/small_store { at, film, film_reordered, small }

// Marks 10 to 35 s, and films until that has left live history.
fn with_old_clip(chunk_count: Int = 256) -> (Recorder, Clip) {
  var recorder = Recorder.new(chunk_count: chunk_count)
  recorder.film(0s, 60s)
  clip = recorder.store.mark(10s, 35s)

  // Later pictures have other bytes, so it shows if they're recorded over the clip.
  recorder.picture = List.filled(60_000, u8(3))
  recorder.film(60s, 300s)
  (recorder, clip)
}

test "a trim replaces a clip that's no longer live, and its room comes back at once" {
  var (recorder, whole) = with_old_clip()
  live = Span { start: 150s, end: 299.96s }
  expect recorder.store.room_for_clips() == 95 and recorder.store.live() == live

  clip = recorder.store.trim(whole, 21s, 30s)
  expect clip.number == 2 and clip.span == Span { start: 20s, end: 30s }
  expect recorder.pictures_and_sounds(clip) == (251, 251) and recorder.store.clips() == [clip]
  expect recorder.store.slices(whole) fails NotSaved { number: 1 }
  expect recorder.store.room_for_clips() == 116 and recorder.store.live() == live

  packets = packets_in(recorder.store.slices(clip))
  recorder.film(300s, 600s)
  expect packets_in(recorder.store.slices(clip)) == packets
  expect recorder.store.live() == Span { start: 434s, end: 599.96s }
}

test "a trim needs no room, and makes some for a mark that was refused" {
  var (recorder, whole) = with_old_clip(161)
  expect recorder.store.room_for_clips() == 0
  expect recorder.store.mark(280s, 290s) fails NoRoom { needed: 16, room: 0 }

  clip = recorder.store.trim(whole, 21s, 30s)
  expect clip.number == 2 and clip.span == Span { start: 20s, end: 30s }
  expect recorder.pictures_and_sounds(clip) == (251, 251) and recorder.store.room_for_clips() == 21
  expect recorder.store.mark(280s, 290s).number == 3 and recorder.store.room_for_clips() == 5
}

test "a trim is refused for the first reason that applies, and that changes nothing" {
  var (recorder, whole) = with_old_clip()
  for (from, to) in [(10s - 1us, 30s), (21s, 35s + 1us), (280s, 290s)] {
    expect recorder.store.trim(whole, from, to) fails :outside_clip(Span { start: 10s, end: 35s })
  }

  expect recorder.store.trim(whole, 30s, 21s) fails :backwards
  expect recorder.store.trim(whole, 50s, 5s) fails :backwards
  expect recorder.pictures_and_sounds(whole) == (626, 626) and recorder.store.room_for_clips() == 95

  expect recorder.store.trim(whole, 21s, 30s).number == 2
  expect recorder.store.trim(whole, 30s, 21s) fails NotSaved { number: 1 }
}

test "a clip can be trimmed again and again, from its whole span down to a moment" {
  var (recorder, first) = with_old_clip()
  packets = packets_in(recorder.store.slices(first))
  second = recorder.store.trim(first, 10s, 35s)
  expect second.number == 2 and second.span == first.span
  expect packets_in(recorder.store.slices(second)) == packets
    and recorder.store.room_for_clips() == 95

  third = recorder.store.trim(second, 22s - 1us, 30.02s)
  expect third.number == 3 and third.span == Span { start: 20s, end: 30.02s }
  expect recorder.pictures_and_sounds(third) == (251, 251)
  expect recorder.store.room_for_clips() == 116
  expect recorder.store.trim(third, 20s, 30.03s) fails :outside_clip(span) and span == third.span

  fourth = recorder.store.trim(third, 22s, 22s)
  expect fourth.number == 4 and recorder.store.room_for_clips() == 131
  expect packets_in(recorder.store.slices(fourth)).map(packet => packet.header.kind)
    == [:key_frame, :sound]
}

test "trimming a booked clip ends its booking, and what was live can still be replayed" {
  var recorder = Recorder.new()
  recorder.film(0s, 60s)
  booking = recorder.store.book(45s, 65s)
  recorder.film(60s, 62s)
  whole = recorder.store.stop(booking)
  expect recorder.store.trim(whole, 51s, 65s) fails :outside_clip(Span { start: 44s, end: 61.96s })

  clip = recorder.store.trim(whole, 51s, 61.96s)
  expect clip.number == 2 and clip.span == Span { start: 50s, end: 61.96s }
  expect recorder.pictures_and_sounds(clip) == (300, 300) and recorder.store.room_for_clips() == 114
  expect recorder.store.status(booking) is :gone
  expect recorder.store.replay(44s, 50s) succeeds
}

test "a booking is saved whole after one that overlaps it is stopped and trimmed" {
  var recorder = Recorder.new()
  recorder.film(0s, 60s)
  first = recorder.store.book(45s, 65s)
  second = recorder.store.book(50s, 70s)
  expect recorder.store.room_for_clips() == 83

  recorder.film(60s, 62s)
  stopped = recorder.store.stop(first)
  trimmed = recorder.store.trim(stopped, 47s, 52s)
  expect trimmed.number == 3 and trimmed.span == Span { start: 46s, end: 52s }
  expect recorder.store.status(second) is :waiting and recorder.store.room_for_clips() == 86

  recorder.film(62s, 300s)
  :saved(whole) = recorder.store.status(second) else panic("its end is live")
  expect recorder.store.status(first) is :gone and recorder.store.clips() == [whole, trimmed]
  expect whole.number == 2 and whole.span == Span { start: 50s, end: 70s }
  expect recorder.pictures_and_sounds(whole) == (501, 501)
  expect recorder.pictures_and_sounds(trimmed) == (151, 151)
  expect recorder.store.room_for_clips() == 96
  expect recorder.store.live() == Span { start: 150s, end: 299.96s }
}

test "a trim from inside a pause starts at the key frame before it" {
  var recorder = Recorder.new()
  recorder.film(0s, 60s)
  recorder.film(65s, 70s)
  whole = recorder.store.mark(50s, 69s)
  recorder.film(70s, 300s)

  clip = recorder.store.trim(whole, 62s, 67s)
  expect clip.number == 2 and clip.span == Span { start: 58s, end: 67s }
  expect recorder.pictures_and_sounds(clip) == (101, 101) and recorder.store.room_for_clips() == 125
}

test "a trim keeps split packets whole, and puts its key frame ahead of that frame's sound" {
  var store = Store.new(small(20))
  film(edit store, 0, 1)
  store.record(Header { ..at(:sound, 2), duration: 1s + 1us }, "a long sound")
  store.record(at(:frame, 2), "f002")
  store.record(at(:key_frame, 3), "a big picture")
  film(edit store, 4, 5)
  whole = store.mark(0s, 5s)
  film(edit store, 6, 99)
  clip = store.trim(whole, 3s, 4s)
  film(edit store, 100, 199)
  expect shown(store.slices(clip)) == "a big picture a long sound f004 s004"
}

test "a trim of reordered frames goes by when its key frame is shown" {
  (from, to, expected) =
    each((1s, 1s, "K0 P3 B1"), (5s, 5s, "K0 P3 B1 B2 K6 B4 B5"), (6s, 7s, "K6 P9 B7"))

  var store = Store.new(small(12))
  film_reordered(edit store, -1, ["K0", "P3", "B1", "B2", "K6", "B4", "B5", "P9", "B7", "B8"])
  whole = store.mark(0s, 7s)
  clip = store.trim(whole, from, to)
  expect shown(store.slices(clip)) == expected
}

test "a trim doesn't give back what another clip or a waiting booking has" {
  var store = Store.new(small(22))
  film(edit store, 0, 9)
  whole = store.mark(0s, 9s)
  other = store.mark(0s, 1s)
  booking = store.book(9s, 10s)
  expect store.room_for_clips() == 1

  // That frees second 2, and seconds 5 to 8.
  clip = store.trim(whole, 3s, 4s)
  expect clip.number == 4 and store.room_for_clips() == 6 and store.bookings() == [booking]
  film(edit store, 10, 99)
  expect store.clips().map(each => shown(store.slices(each)))
    == ["K000 s000 f001 s001", "K009 s009 f010 s010", "K003 s003 f004 s004"]
}
