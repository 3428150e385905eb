import ./packet { Kind }

fn at(kind: Kind, ms: Int) -> Header { Header { kind, time: ms * 1ms, duration: 30ms } }

// Each packet has one byte, so its position is its index.
fn timeline_of(headers: [Header]) -> Timeline {
  var timeline = Timeline.new(100ms, longest_jump: none)
  for position, header in headers {
    expect timeline.rejection(header) is none
    timeline.add(Entry { header, position, size: 1 })
  }

  timeline
}

// The sound for the second key frame is recorded ahead of it.
fn sample() -> Timeline {
  timeline_of([
    at(:key_frame, 0),
    at(:sound, 0),
    at(:frame, 40),
    at(:sound, 30),
    at(:sound, 60),
    at(:key_frame, 80),
    at(:frame, 120),
    at(:sound, 90),
    at(:sound, 120),
    at(:key_frame, 160),
    at(:sound, 150),
    at(:sound, 180),
  ])
}

fn Timeline.positions(self, from: Duration, to: Duration) -> List<Int> {
  key = @key_frame_for(from) else return []
  @footage(key, to).map(entry => entry.position)
}

test "playing starts at the key frame, with the sound that's under way there" {
  expect sample().positions(100ms, 120ms) == [5, 4, 7, 6, 8]
  expect sample().positions(80ms, 80ms) == [5, 4]
  expect sample().positions(79ms, 79ms) == [0, 1, 3, 2, 4]
  expect sample().key_frame_for(-1us) is none
}

test "a key frame is given up along with its sound" {
  var timeline = sample()
  timeline.forget_before(4)
  expect timeline.live() == Span { start: 80ms, end: 160ms }
  timeline.forget_before(5)
  expect timeline.live() == Span { start: 160ms, end: 160ms }
  expect timeline.key_frame_for(159ms) is none and timeline.pictures.size == 3
  timeline.forget_before(10)
  expect timeline.live() is none and timeline.pictures.is_empty()
}

test "history waits for sound, but for no longer than max_lag" {
  expect timeline_of([at(:key_frame, 0), at(:frame, 99)]).live() is none
  expect timeline_of([at(:key_frame, 0), at(:frame, 99), at(:sound, 20)]).live()?.end == 20ms
  expect timeline_of([at(:key_frame, 0), at(:sound, 20), at(:frame, 500)]).live()?.end == 400ms
}

test "sound is refused once history has gone on without it" {
  timeline = timeline_of([at(:key_frame, 500)])
  expect timeline.rejection(at(:sound, 400)) == :late_sound
  expect timeline.rejection(at(:sound, 401)) is none
}

test "each track has to move forward" {
  expect sample().rejection(at(:frame, 160)) == :out_of_order(at(:key_frame, 160))
  expect sample().rejection(at(:sound, 180)) == :out_of_order(at(:sound, 180))
  expect sample().rejection(Header { ..at(:sound, 181), duration: 28ms }) is some(:out_of_order(_))
  expect sample().rejection(Header { ..at(:sound, 181), duration: 29ms }) is none
}

test "a sound has to last a while, and a picture needn't" {
  expect sample().rejection(Header { ..at(:sound, 300), duration: 0s }) == :bad_timing
  expect sample().rejection(Header { ..at(:frame, 300), duration: -1us }) == :bad_timing
  expect sample().rejection(Header { ..at(:frame, 300), duration: 0s }) is none
}
