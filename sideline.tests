import ./tests/support/packets { shown }
import ./tests/support/small_store { at, film, film_reordered, small }

test "a replay goes back to the key frame, and has its sound" {
  var store = Store.new(small(10))
  film(edit store, 0, 7)
  expect shown(store.replay(4.5s, 6s)) == "K003 s003 f004 s004 f005 s005 K006 s006"
  expect shown(store.replay(6s, 6s)) == "K006 s006"
}

test "live history counts only what can be played" {
  var store = Store.new(small(10))
  expect store.live_history() == 0s
  film(edit store, 0, 9)
  expect store.live_history() == 9s

  // Seconds 1 and 2 are still in memory, but their key frame isn't.
  film(edit store, 10, 10)
  expect store.live() == Span { start: 3s, end: 10s } and store.live_history() == 7s
}

test "footage that isn't live is refused, and not cut short" {
  var store = Store.new(small(10))
  expect store.replay(0s, 0s) fails :no_history
  film(edit store, 0, 10)
  expect store.replay(3s - 1us, 5s) fails :too_old(3s)
  expect store.replay(5s, 10s + 1us) fails :not_recorded_yet(10s)
  expect store.replay(5s, 4s) fails :backwards
}

test "a packet can span several chunks" {
  var store = Store.new(small(10))
  store.record(at(:sound, 0), "ssh")
  store.record(at(:key_frame, 0), "a very large picture")
  slices = store.replay(0s, 0s)
  expect slices.map(slice => slice.bytes.utf8_lossy()) == ["a ver", "y large ", "picture", "ssh"]
  expect slices.map(slice => slice.ends_packet) == [false, false, true, true]
  expect shown(slices) == "a very large picture ssh"
}

test "frames are rejected until there's a key frame that they can be shown from" {
  var store = Store.new(small(10))
  expect store.record(at(:frame, -1), "f") fails :needs_key_frame
  film(edit store, 0, 0)
  expect store.record(at(:frame, 1), "x".repeat(73)) fails :too_large(72)
  expect store.record(at(:frame, 2), "f") fails :needs_key_frame
  film(edit store, 3, 4)
  expect shown(store.replay(0s, 4s)) == "K000 s000 K003 s003 f004 s004"
}

test "rejected sound and empty packets cost no pictures" {
  var store = Store.new(small(10))
  film(edit store, 0, 0)
  expect store.record(at(:sound, 0), "again") fails :out_of_order(_)
  expect store.record(at(:frame, 1), "") fails :empty
  film(edit store, 1, 1)
  expect shown(store.replay(0s, 1s)) == "K000 s000 f001 s001"
}

test "an empty key frame is a lost one" {
  var store = Store.new(small(10))
  film(edit store, 0, 2)
  expect store.record(at(:key_frame, 3), "") fails :empty
  expect store.record(at(:frame, 4), "f004") fails :needs_key_frame
  film(edit store, 6, 7)
  expect shown(store.replay(4s, 7s)) == "K000 s000 f001 s001 f002 s002 K006 s006 f007 s007"
}

test "a repeat costs no frames, even if clips have made it too large" {
  var store = Store.new(small(24))
  film(edit store, 0, 0)
  booking = store.book(0s, 3s)
  store.record(at(:frame, 1), "x".repeat(96))
  expect store.status(booking) is :waiting
  expect store.record(at(:frame, 1), "x".repeat(96)) fails :too_large(80)
  expect store.record(at(:frame, 2), "f002") succeeds
}

test "a repeat of a picture that has been overwritten counts as a lost one" {
  var store = Store.new(small(10))
  film(edit store, 0, 0)
  for second in 1..=10 { store.record(at(:sound, second), "8 bytes!") }
  expect store.record(at(:key_frame, 0), "K000") fails :out_of_order(_)
  expect store.record(at(:frame, 1), "f001") fails :needs_key_frame
}

data Stop {}

test "each_packet stops at its closure's first failure" {
  var store = Store.new(small(10)), visits = 0
  film(edit store, 0, 1)
  expect each_packet(store.replay(0s, 1s), (_, _) => {
    visits += 1
    fail Stop {}
  }) fails Stop {}

  expect visits == 1
}

test "impossible settings are refused" {
  expect Store.new(small(0)) fails :not_positive("chunk_count")
  expect Store.new(Settings { ..small(10), chunk_size: -1 }) fails :not_positive("chunk_size")
  expect Store.new(Settings { ..small(10), max_lag: 0s }) fails :not_positive("max_lag")
  expect Store.new(small(Int.max_value())) fails :too_much_memory
  expect Store.new(Settings { ..small(10), reserve: -1us }) fails :negative_reserve
  expect Store.new(Settings { ..small(10), key_frame_interval: 0s }) fails :not_positive(_)
  expect Store.new(Settings { ..small(10), peak_bytes_per_second: 0 }) fails :not_positive(_)
  expect Store.new(Settings { ..small(10), peak_bytes_per_second: 1 << 62 }) fails :too_much_memory
}

test "the longest jump has to be more than zero" {
  settings = Settings { ..small(10), longest_jump: each(0s, -1us) }
  expect Store.new(settings) fails :not_positive("longest_jump")
}

test "the longest jump has to be at least twice the lag, and a second more" {
  (max_lag, shortest) = each((1s, 3s), (0.1s, 1.2s))
  settings = Settings { ..small(10), max_lag, longest_jump: each(1us, 0.5s, shortest - 1us) }
  expect Store.new(settings) fails :jump_too_short(given) and given == shortest
  expect Store.new(Settings { ..settings, longest_jump: shortest }) succeeds
}

test "any other reason to refuse settings is given ahead of a short jump" {
  settings = Settings {
    chunk_count: 100,
    reserve: 60s,
    peak_bytes_per_second: 2_000_000,
    longest_jump: 0.5s,
  }

  expect Store.new(settings) fails :too_few_chunks(124)
  expect Store.new(Settings { ..settings, peak_bytes_per_second: 1 << 62 }) fails :too_much_memory
}

test "a store has to be large enough for its reserve" {
  expect Store.new(small(7)) fails :too_few_chunks(8)
  expect Store.new(small(8)).room_for_clips() == 0
  expect Store.new(small(20)).room_for_clips() == 12
  expect Store.new(Settings { ..small(20), reserve: 2s + 1us }).room_for_clips() == 11

  ages = (1 << 60) * 1us
  expect Store.new(Settings {
    ..small(20),
    reserve: ages,
    key_frame_interval: ages,
  }) fails :too_few_chunks(2_305_843_009_217)
}

test "a camera that's busier than was promised gets the room that it really needs" {
  var store = Store.new(Settings { ..small(20), peak_bytes_per_second: 1 })
  expect store.room_for_clips() == 18
  film(edit store, 0, 30)
  expect store.room_for_clips() == 12
}

test "a camera whose key frames are too far apart gets the room that it really needs" {
  var store = Store.new(small(20))
  film(edit store, 0, 0)
  for second in 1..=11 { store.record(at(:frame, second), "8 bytes!") }
  expect store.room_for_clips() == 7
}

test "a camera whose sound is too far ahead gets the room that it really needs" {
  var store = Store.new(small(30))
  for second in 0..=9 { store.record(at(:sound, second), "8 bytes!") }
  store.record(at(:key_frame, 0), "8 bytes!")
  expect store.room_for_clips() == 18
}

test "pictures that have lost their key frame still show how busy the camera is" {
  var store = Store.new(Settings { ..small(12), peak_bytes_per_second: 1 })
  film(edit store, 0, 30)
  for second in 31..=90 {
    film(edit store, second, second)
    expect store.live_history() >= 2s
    key_frame = (second - second % 3) * 1s
    _ = store.mark(key_frame, key_frame) catch NoRoom(_) { continue }
  }

  expect Set.of(store.clips().map(clip => clip.span.start.seconds())).size == 4
}

test "a large picture whose start has been overwritten still shows how busy the camera is" {
  var store = Store.new(Settings { ..small(12), peak_bytes_per_second: 1 })
  store.record(at(:key_frame, 0), "x".repeat(80))
  film(edit store, 3, 5)
  expect store.live_history() == 2s and store.room_for_clips() == 0
}

test "a clip that a busy camera has no room for is still refused after half time" {
  var store = Store.new(Settings { ..small(12), peak_bytes_per_second: 1 })
  film(edit store, 0, 30)
  _ = store.mark(24s, 27s)
  expect store.mark(27s, 30s) fails NoRoom { needed: 3, room: 0 }
  film(edit store, 600, 601)
  expect store.mark(27s, 30s) fails NoRoom { needed: 3, room: 0 }
}

test "an early clip can't take what a busy camera will need" {
  var store = Store.new(Settings { ..small(24), reserve: 15s, peak_bytes_per_second: 1 })
  film(edit store, 0, 10)
  expect store.mark(0s, 10s) fails NoRoom { needed: 11, room: 3 }
}

test "a clip can't take what the reserve needs while it waits for a distant key frame" {
  var store = Store.new(small(20))
  film(edit store, 0, 20, key_frame_seconds: 9)

  // Just now the reserve starts at a key frame, but in 8 seconds it will still need that one.
  expect store.mark(9s, 20s) fails NoRoom { needed: 12, room: 6 }
  _ = store.mark(9s, 14s)
  for second in 21..=60 {
    film(edit store, second, second, key_frame_seconds: 9)
    expect store.live_history() >= 2s
  }
}

test "there's no room for clips while history is short of the reserve" {
  var store = Store.new(Settings { ..small(20), reserve: 19s, peak_bytes_per_second: 1 })
  film(edit store, 0, 20)
  expect store.live_history() == 17s and store.room_for_clips() == 0
}

test "releasing clips makes room at once, even if history has yet to grow back" {
  var store = Store.new(Settings { ..small(40), reserve: 10s, peak_bytes_per_second: 2 })

  // This clip takes most of the store, and then the camera gets four times as busy.
  for second in -128..0 { store.record(at(:key_frame, second), "zz") }
  large = store.mark(-128s, -2s)
  film(edit store, 0, 31)
  expect store.live_history() == 7s and store.room_for_clips() == 0

  store.release(large)
  expect store.room_for_clips() == 24
  _ = store.mark(30s, 31s)
  film(edit store, 32, 99)
  expect store.live_history() == 36s
}

test "history that's exactly the reserve leaves room, and a microsecond less doesn't" {
  (reserve, room) = each((3s, 11), (3s + 1us, 0))
  var store = Store.new(Settings { ..small(20), reserve, peak_bytes_per_second: 1 })

  // Newer footage pushes out this key frame, and then the burst can't be played.
  store.record(at(:key_frame, -20), "8 bytes!")
  store.record(at(:frame, -19), "x".repeat(152))
  film(edit store, 3, 6)
  store.record(at(:frame, 7), "8 bytes!")
  expect store.live_history() == 3s and store.room_for_clips() == room
}

test "the key frame that the reserve starts from is kept, however long ago it was" {
  var store = Store.new(small(20))
  film(edit store, 0, 0)
  store.record(at(:frame, 6), "x".repeat(88))

  // History ends at this key frame, but its last two seconds start from the one before.
  film(edit store, 12, 12)
  expect store.room_for_clips() == 6
  film(edit store, 13, 13)
  expect store.room_for_clips() == 5
  film(edit store, 14, 14)
  expect store.room_for_clips() == 12
}

test "one late key frame doesn't take room from clips for ever" {
  var store = Store.new(small(20))
  film(edit store, 0, 12, key_frame_seconds: 12)
  for second in 13..=21 {
    film(edit store, second, second)
    expect store.room_for_clips() == 3
  }

  // A whole window has now been filmed since a key frame came on time.
  film(edit store, 22, 23)
  expect store.room_for_clips() == 12
}

test "sound from before the camera started takes no room from clips" {
  var store = Store.new(small(20))
  for second in -99..0 { store.record(at(:sound, second), "hum.") }
  film(edit store, 0, 1)
  expect store.room_for_clips() == 12
}

test "a clip stays in place while recording goes round many times" {
  var store = Store.new(small(12))
  film(edit store, 0, 7)
  clip = store.mark(4s, 5s)
  film(edit store, 8, 200)
  expect clip.span == Span { start: 3s, end: 5s }
  expect shown(store.slices(clip)) == "K003 s003 f004 s004 f005 s005"
  expect store.live() == Span { start: 192s, end: 200s }
}

test "overlapping clips share chunks, and each keeps its own" {
  var store = Store.new(small(12))
  film(edit store, 0, 7)
  run = store.mark(3s, 5s)
  expect store.room_for_clips() == 1
  dive = store.mark(4s, 6s)
  again = store.mark(3s, 5s)
  expect store.room_for_clips() == 0 and store.clips() == [run, dive, again]

  store.release(run)
  expect store.clips() == [dive, again]
  store.release(dive)
  expect store.room_for_clips() == 1
  film(edit store, 8, 99)
  expect shown(store.slices(again)) == "K003 s003 f004 s004 f005 s005"
  store.release(again)
  expect store.room_for_clips() == 4
}

test "a clip that would cut into the reserve is refused until another is released" {
  var store = Store.new(small(12))
  film(edit store, 0, 7)
  first = store.mark(0s, 2s)
  expect store.mark(6s, 7s) fails NoRoom { needed: 2, room: 1 }
  expect store.clips() == [first] and store.room_for_clips() == 1
  expect shown(store.replay(6s, 7s)) == "K006 s006 f007 s007"
  store.release(first)
  expect store.mark(6s, 7s).number == 2
}

test "a chunk that has none of a clip's packets isn't pinned" {
  var store = Store.new(small(12))
  store.record(at(:key_frame, 0), "8 bytes!")
  store.record(Header { kind: :frame, time: 0.5s, duration: 0s }, "8 others")
  store.record(at(:sound, 0), "lagging.")
  _ = store.mark(0s, 0s)
  expect store.room_for_clips() == 2
}

test "releasing a clip twice can't unpin another" {
  var store = Store.new(small(12))
  film(edit store, 0, 2)
  released = store.mark(0s, 1s)
  store.release(released)
  kept = store.mark(0s, 1s)
  expect store.release(released) fails NotSaved { number: 1 }
  expect store.slices(released) fails NotSaved { number: 1 }
  expect store.slice(released, 0) fails NotSaved { number: 1 }
  film(edit store, 3, 99)
  expect shown(store.slices(kept)) == "K000 s000 f001 s001"
}

test "a clip can be played a slice at a time while recording continues" {
  var store = Store.new(small(12)), played = List<Text>()
  film(edit store, 0, 2)
  clip = store.mark(0s, 1s)
  while store.slice(clip, played.size) is some(slice) {
    played.push(slice.bytes.utf8_lossy())
    film(edit store, played.size * 30, played.size * 30 + 29)
  }

  expect played == ["K000", "s000", "f001", "s001"]
}

test "a player that takes a slice at a time is told where a split packet starts and ends" {
  var store = Store.new(small(12))
  store.record(at(:key_frame, 0), "a big picture")
  store.record(at(:sound, 0), "ssh")
  clip = store.mark(0s, 0s)
  expect store.slice(clip, 0) == Slice {
    header: at(:key_frame, 0),
    bytes: "a big pi",
    starts_packet: true,
    ends_packet: false,
  }

  expect store.slice(clip, 1)
    == Slice { header: at(:key_frame, 0), bytes: "cture", starts_packet: false, ends_packet: true }
  expect store.slice(clip, 2)
    == Slice { header: at(:sound, 0), bytes: "ssh", starts_packet: true, ends_packet: true }
  expect store.slice(clip, each(Int.min_value(), -1, 3, Int.max_value())) is none
}

test "reordered frames come with the later pictures that they need" {
  var store = Store.new(small(12))
  film_reordered(edit store, -1, ["K0", "P3", "B1", "B2", "K6", "B4", "B5", "P9", "B7", "B8"])
  expect shown(store.replay(1s, 1s)) == "K0 P3 B1"

  // K6 is decoded before this moment, but it's shown after it.
  expect shown(store.replay(5s, 5s)) == "K0 P3 B1 B2 K6 B4 B5"

  // B4 and B5 need P3, so they're left out.
  expect shown(store.replay(6s, 7s)) == "K6 P9 B7"
}

test "joining a reordered stream loses only the frames that look back past the key frame" {
  var store = Store.new(small(12))
  film_reordered(edit store, 3, ["K6"])
  expect film_reordered(edit store, 4, ["B4"]) fails :needs_key_frame
  film_reordered(edit store, 6, ["P9", "B7", "B8"])
  expect shown(store.replay(6s, 7s)) == "K6 P9 B7"
}

test "key frames are shown in order, and nothing is shown before it's decoded" {
  var store = Store.new(small(12))
  film_reordered(edit store, 0, ["K3"])
  expect film_reordered(edit store, 1, ["K3"]) fails :out_of_order(_)
  expect film_reordered(edit store, 9, ["K8"]) fails :bad_timing
  expect store.record(Header { ..at(:sound, 9), decode_lead: 1us }, "s") fails :bad_timing
}

fn with_longest_jump(longest_jump: Duration) -> Store {
  Store.new(Settings { ..small(12), longest_jump })
}

test "any other reason for rejection is given ahead of a jump" {
  (header, size, reason) = each(
    (at(:sound, 99), 0, Rejected.empty),
    (at(:key_frame, 99), 89, Rejected.too_large(88)),
    (Header { ..at(:sound, 99), duration: 0s }, 1, Rejected.bad_timing),
    (Header { ..at(:frame, 99), decode_lead: 99s }, 1, Rejected.out_of_order(at(:frame, 1))),
  )

  var store = with_longest_jump(5s)
  film(edit store, 0, 1)
  expect store.record(header, "x".repeat(size)) fails Rejected(given) and given == reason

  // That packet was still offered, so the next one isn't alone.
  expect store.record(at(:sound, 104), "s104") succeeds
}

test "an empty frame costs no others, however far ahead it is" {
  var store = with_longest_jump(5s)
  film(edit store, 0, 0)
  expect store.record(at(:frame, 99), "") fails :empty
  expect store.record(at(:frame, 1), "f001") succeeds
}

test "nothing is too far ahead until a packet has been accepted" {
  var store = with_longest_jump(5s)
  expect store.record(at(:frame, 0), "f000") fails :needs_key_frame
  expect store.record(at(:key_frame, 99), "K099") succeeds
}

test "a jump goes by when pictures are shown, and not by when they're decoded" {
  var store = with_longest_jump(5s)
  film_reordered(edit store, -1, ["K0", "P3", "B1"])
  expect film_reordered(edit store, 2, ["P9"]) fails :too_far_ahead(3s)
  expect film_reordered(edit store, 2, ["B2"]) fails :needs_key_frame
  expect film_reordered(edit store, 3, ["K8"]) succeeds
}

test "a jump can be longer than any Duration" {
  ages = (1 << 60) * 1us
  var store = with_longest_jump(ages)
  store.record(Header { kind: :key_frame, time: -ages, duration: 0s }, "K")
  expect store.record(
    Header { kind: :key_frame, time: 1us, duration: 0s },
    "K",
  ) fails :too_far_ahead(_)
}

test "a booking keeps the sound that was recorded ahead of its key frame" {
  var store = Store.new(small(20))
  store.record(at(:sound, -1), "too soon")
  store.record(at(:sound, 0), "an early sound..")
  store.record(at(:key_frame, 0), "K000")
  booking = store.book(0s, 1s)

  // It pins three chunks, and three seconds are set aside.
  expect store.room_for_clips() == 6
  film(edit store, 1, 99)
  :saved(clip) = store.status(booking) else panic("its end is live")
  expect shown(store.slices(clip)) == "K000 an early sound.. f001 s001"
}

test "a packet may use all that's set aside and all the room, and a byte more cuts every booking" {
  (size, waiting) = each((48, 2), (49, 0))
  var store = Store.new(small(15))
  film(edit store, 0, 0)
  _ = store.book(0s, 1s)
  _ = store.book(0s, 2s)
  expect store.room_for_clips() == 2

  // A packet that's rejected opens no chunk.
  expect store.record(at(:sound, 0), "x".repeat(99)) fails :out_of_order(_)
  expect store.bookings().size == 2

  store.record(at(:sound, 1), "x".repeat(size))
  expect store.bookings().size == waiting and store.clips().size == 2 - waiting
  for clip in store.clips() { expect shown(store.slices(clip)) == "K000 s000" }
}

test "a waiting booking's footage stays live, while older footage is overwritten" {
  var store = Store.new(small(20))
  film(edit store, 0, 40)
  booking = store.book(39s, 48s)
  expect store.room_for_clips() == 0
  film(edit store, 41, 47)
  expect store.bookings() == [booking] and store.live() == Span { start: 30s, end: 47s }
  expect store.replay(39s, 47s).size == 18
}

test "a booking whose allowance is more than can be counted is refused" {
  ages = (1 << 60) * 1us
  var store =
    Store.new(Settings { ..small(9), chunk_size: 1 << 16, peak_bytes_per_second: 1 << 16 })
  store.record(Header { kind: :key_frame, time: -ages, duration: 0s }, "K")
  expect store.book(-ages, ages) fails NoRoom { needed: 2_305_843_009_217, room: 1 }

  settings = Settings { ..small(8), chunk_size: 1, peak_bytes_per_second: each(1 << 10, 1 << 40) }
  expect config.allowance(settings, -ages, ages) == Size.max_items()
}

test "a trim keeps split packets whole, and puts its key frame ahead of that frame's sound" {
  var store = Store.new(small(20))
  film(edit store, 0, 1)
  store.record(Header { ..at(:sound, 2), duration: 1s + 1us }, "a long sound")
  store.record(at(:frame, 2), "f002")
  store.record(at(:key_frame, 3), "a big picture")
  film(edit store, 4, 5)
  whole = store.mark(0s, 5s)
  film(edit store, 6, 99)
  clip = store.trim(whole, 3s, 4s)
  film(edit store, 100, 199)
  expect shown(store.slices(clip)) == "a big picture a long sound f004 s004"
}

test "a trim of reordered frames goes by when its key frame is shown" {
  (from, to, expected) =
    each((1s, 1s, "K0 P3 B1"), (5s, 5s, "K0 P3 B1 B2 K6 B4 B5"), (6s, 7s, "K6 P9 B7"))

  var store = Store.new(small(12))
  film_reordered(edit store, -1, ["K0", "P3", "B1", "B2", "K6", "B4", "B5", "P9", "B7", "B8"])
  whole = store.mark(0s, 7s)
  clip = store.trim(whole, from, to)
  expect shown(store.slices(clip)) == expected
}

test "a trim doesn't give back what another clip or a waiting booking has" {
  var store = Store.new(small(22))
  film(edit store, 0, 9)
  whole = store.mark(0s, 9s)
  other = store.mark(0s, 1s)
  booking = store.book(9s, 10s)
  expect store.room_for_clips() == 1

  // That frees second 2, and seconds 5 to 8.
  clip = store.trim(whole, 3s, 4s)
  expect clip.number == 4 and store.room_for_clips() == 6 and store.bookings() == [booking]
  film(edit store, 10, 99)
  expect store.clips().map(each => shown(store.slices(each)))
    == ["K000 s000 f001 s001", "K009 s009 f010 s010", "K003 s003 f004 s004"]
}

test "a refusal tells the volunteer what's wrong" {
  expect "{NoRoom { needed: 2, room: 1 }}"
    == "the clip needs 2 more chunks, and the reserve leaves 1"
  expect "{Unavailable.too_old(90s)}" == "live history only goes back to 90s"
  expect "{NotSaved { number: 3 }}" == "clip 3 isn't in the store"
  expect "{NotWaiting { number: 3 }}" == "booking 3 isn't waiting"
  expect "{BadTrim.backwards}" == "the clip would end before it starts"
  expect "{BadTrim.outside_clip(Span { start: 10s, end: 35s })}"
    == "the clip only runs from 10s to 35s"
  expect "{Rejected.late_sound}" == "the sound is max_lag or more behind the pictures"
  expect "{Rejected.too_far_ahead(9.96s)}" == "the packet is more than longest_jump ahead of 9.96s"
  expect "{BadSettings.not_positive("max_lag")}" == "max_lag has to be more than zero"
  expect "{BadSettings.jump_too_short(3s)}"
    == "longest_jump has to be at least 3s, to allow for max_lag"
}

test "times from anywhere in a Duration's range are safe" (headers: List<Header>) {
  var store = Store.new(small(20))
  for header in headers {
    store.record(header, "bytes") catch _ { continue }
    live = store.live() else continue
    first = store.replay(live.end, live.end)[0].header
    expect first.kind is :key_frame and live.start <= first.time <= live.end
    clip = store.mark(live.start, live.end) catch NoRoom(_) { continue }
    expect clip.span == live

    again = store.mark(live.start, live.end)
    trimmed = store.trim(again, live.end, live.end)
    expect store.slices(trimmed) == store.replay(live.end, live.end)
  }
}

test "a pause counts as history, and a clip from inside it starts at the key frame before" {
  var store = Store.new(small(20))
  film(edit store, 0, 1)
  film(edit store, 600, 601)
  expect store.live_history() == 601s
  expect shown(store.replay(300s, 600s)) == "K000 s000 f001 s001 K600 s600"
}
