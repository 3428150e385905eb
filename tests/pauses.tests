// The room for clips after a pause.

import sideline { Span }
import ./recorder { Dropped, Recorder }

test "half time costs no room, even if the first pictures after it are decoded before it" {
  var recorder = Recorder.new()
  recorder.decode_lead = 80ms
  recorder.sound_lag = 80ms
  recorder.film(0s, 300s)

  recorder.decode_lead = each(80ms, 120.08s)
  recorder.offer(:sound, 419.88s)
  recorder.film(420s, 420.08s)
  recorder.decode_lead = 80ms
  recorder.film(420.08s, 450s)
  expect recorder.dropped
    == [Dropped { kind: :sound, time: 419.88s, reason: :too_far_ahead(299.96s) }]
  expect recorder.store.room_for_clips() == 132
  expect recorder.store.mark(435s, 445s).span == Span { start: 434s, end: 445s }
  expect recorder.store.room_for_clips() == 115
}
