// Pictures that are delivered twice.

import sideline { Header, Kind, Span, Store }
import ./support/recorder { Dropped, Recorder, tick, too_far_ahead, waiting_frames }
import ./support/small_store { at, film, small }

fn out_of_order(kind: Kind, time: Duration) -> Dropped {
  Dropped { kind, time, reason: :out_of_order(Header { kind, time, duration: tick }) }
}

test "a repeat is rejected, and costs no other picture" {
  var recorder = Recorder.new()
  recorder.film(0s, 60.04s)
  recorder.offer(:key_frame, 60s)
  recorder.film(60.04s, 61.04s)
  recorder.offer(:frame, 61s)
  recorder.offer(:frame, 61s)
  recorder.film(61.04s, 70s)
  clip = recorder.store.mark(60s, 64s)
  expect recorder.pictures_and_sounds(clip) == (101, 101)
  expect recorder.dropped
    == [out_of_order(:key_frame, 60s), out_of_order(:frame, 61s), out_of_order(:frame, 61s)]
}

test "a picture whose last byte differs isn't a repeat" {
  var recorder = Recorder.new()
  recorder.film(0s, 60.04s)
  recorder.picture[59_999] = 9
  recorder.offer(:key_frame, 60s)
  recorder.film(60.04s, 70s)
  expect recorder.dropped == [out_of_order(:key_frame, 60s)] + waiting_frames(60.04s, 49)
  clip = recorder.store.mark(60s, 64s)
  expect recorder.pictures_and_sounds(clip) == (52, 101)
}

test "frames that were waiting for a key frame still are after a repeat" {
  var recorder = Recorder.new()
  recorder.film(0s, 60.04s)
  recorder.offer(:frame, 3660s)
  recorder.offer(:key_frame, 60s)
  recorder.film(60.04s, 70s)
  stray = Dropped { kind: :frame, time: 3660s, reason: :too_far_ahead(60s) }
  expect recorder.dropped == [stray, out_of_order(:key_frame, 60s)] + waiting_frames(60.04s, 49)
  clip = recorder.store.mark(60s, 64s)
  expect recorder.pictures_and_sounds(clip) == (52, 101)
}

test "a repeat counts as the packet that was offered just before, in judging a jump" {
  var recorder = Recorder.new()
  recorder.film(0s, 60s)
  recorder.offer(:sound, 179.96s)
  recorder.offer(:frame, 59.96s)
  recorder.film(180s, 190s)
  expect recorder.dropped
    == [
      too_far_ahead(:sound, 179.96s, 59.96s),
      out_of_order(:frame, 59.96s),
      too_far_ahead(:key_frame, 180s, 59.96s),
    ] + waiting_frames(180.04s, 49)

  clip = recorder.store.mark(180.5s, 185s)
  expect clip.span == Span { start: 58s, end: 185s }
  expect recorder.pictures_and_sounds(clip) == (126, 176)
}

test "a repeat costs no frames, even if clips have made it too large" {
  var store = Store.new(small(24))
  film(edit store, 0, 0)
  booking = store.book(0s, 3s)
  store.record(at(:frame, 1), "x".repeat(96))
  expect store.status(booking) is :waiting
  expect store.record(at(:frame, 1), "x".repeat(96)) fails :too_large(80)
  expect store.record(at(:frame, 2), "f002") succeeds
}

test "a repeat of a picture that has been overwritten counts as a lost one" {
  var store = Store.new(small(10))
  film(edit store, 0, 0)
  for second in 1..=10 { store.record(at(:sound, second), "8 bytes!") }
  expect store.record(at(:key_frame, 0), "K000") fails :out_of_order(_)
  expect store.record(at(:frame, 1), "f001") fails :needs_key_frame
}
