import ./tests/support/packets { shown }
import ./tests/support/small_store { at, film, film_reordered, small }

test "a replay goes back to the key frame, and has its sound" {
  var store = Store.new(small(10))
  film(edit store, 0, 7)
  expect shown(store.replay(4.5s, 6s)) == "K003 s003 f004 s004 f005 s005 K006 s006"
  expect shown(store.replay(6s, 6s)) == "K006 s006"
}

test "live history counts only what can be played" {
  var store = Store.new(small(10))
  expect store.live_history() == 0s
  film(edit store, 0, 9)
  expect store.live_history() == 9s

  // Seconds 1 and 2 are still in memory, but their key frame isn't.
  film(edit store, 10, 10)
  expect store.live() == Span { start: 3s, end: 10s } and store.live_history() == 7s
}

test "footage that isn't live is refused, and not cut short" {
  var store = Store.new(small(10))
  expect store.replay(0s, 0s) fails :no_history
  film(edit store, 0, 10)
  expect store.replay(3s - 1us, 5s) fails :too_old(3s)
  expect store.replay(5s, 10s + 1us) fails :not_recorded_yet(10s)
  expect store.replay(5s, 4s) fails :backwards
}

test "a packet can span several chunks" {
  var store = Store.new(small(10))
  store.record(at(:sound, 0), "ssh")
  store.record(at(:key_frame, 0), "a very large picture")
  slices = store.replay(0s, 0s)
  expect slices.map(slice => slice.bytes.utf8_lossy()) == ["a ver", "y large ", "picture", "ssh"]
  expect slices.map(slice => slice.ends_packet) == [false, false, true, true]
  expect shown(slices) == "a very large picture ssh"
}

test "frames are rejected until there's a key frame that they can be shown from" {
  var store = Store.new(small(10))
  expect store.record(at(:frame, -1), "f") fails :needs_key_frame
  film(edit store, 0, 0)
  expect store.record(at(:frame, 1), "x".repeat(73)) fails :too_large(72)
  expect store.record(at(:frame, 2), "f") fails :needs_key_frame
  film(edit store, 3, 4)
  expect shown(store.replay(0s, 4s)) == "K000 s000 K003 s003 f004 s004"
}

test "rejected sound and empty packets cost no pictures" {
  var store = Store.new(small(10))
  film(edit store, 0, 0)
  expect store.record(at(:sound, 0), "again") fails :out_of_order(_)
  expect store.record(at(:frame, 1), "") fails :empty
  film(edit store, 1, 1)
  expect shown(store.replay(0s, 1s)) == "K000 s000 f001 s001"
}

test "an empty key frame is a lost one" {
  var store = Store.new(small(10))
  film(edit store, 0, 2)
  expect store.record(at(:key_frame, 3), "") fails :empty
  expect store.record(at(:frame, 4), "f004") fails :needs_key_frame
  film(edit store, 6, 7)
  expect shown(store.replay(4s, 7s)) == "K000 s000 f001 s001 f002 s002 K006 s006 f007 s007"
}

data Stop {}

test "each_packet stops at its closure's first failure" {
  var store = Store.new(small(10)), visits = 0
  film(edit store, 0, 1)
  expect each_packet(store.replay(0s, 1s), (_, _) => {
    visits += 1
    fail Stop {}
  }) fails Stop {}

  expect visits == 1
}

test "impossible settings are refused" {
  expect Store.new(small(0)) fails :not_positive("chunk_count")
  expect Store.new(Settings { ..small(10), chunk_size: -1 }) fails :not_positive("chunk_size")
  expect Store.new(Settings { ..small(10), max_lag: 0s }) fails :not_positive("max_lag")
  expect Store.new(small(Int.max_value())) fails :too_much_memory
  expect Store.new(Settings { ..small(10), reserve: -1us }) fails :negative_reserve
  expect Store.new(Settings { ..small(10), key_frame_interval: 0s }) fails :not_positive(_)
  expect Store.new(Settings { ..small(10), peak_bytes_per_second: 0 }) fails :not_positive(_)
  expect Store.new(Settings { ..small(10), peak_bytes_per_second: 1 << 62 }) fails :too_much_memory
}

test "a store has to be large enough for its reserve" {
  expect Store.new(small(7)) fails :too_few_chunks(8)
  expect Store.new(small(8)).room_for_clips() == 0
  expect Store.new(small(20)).room_for_clips() == 12
  expect Store.new(Settings { ..small(20), reserve: 2s + 1us }).room_for_clips() == 11

  ages = (1 << 60) * 1us
  expect Store.new(Settings {
    ..small(20),
    reserve: ages,
    key_frame_interval: ages,
  }) fails :too_few_chunks(2_305_843_009_217)
}

test "a camera that's busier than was promised gets the room that it really needs" {
  var store = Store.new(Settings { ..small(20), peak_bytes_per_second: 1 })
  expect store.room_for_clips() == 18
  film(edit store, 0, 30)
  expect store.room_for_clips() == 12
}

test "a camera whose key frames are too far apart gets the room that it really needs" {
  var store = Store.new(small(20))
  film(edit store, 0, 0)
  for second in 1..=11 { store.record(at(:frame, second), "8 bytes!") }
  expect store.room_for_clips() == 7
}

test "a camera whose sound is too far ahead gets the room that it really needs" {
  var store = Store.new(small(30))
  for second in 0..=9 { store.record(at(:sound, second), "8 bytes!") }
  store.record(at(:key_frame, 0), "8 bytes!")
  expect store.room_for_clips() == 18
}

test "pictures that have lost their key frame still show how busy the camera is" {
  var store = Store.new(Settings { ..small(12), peak_bytes_per_second: 1 })
  film(edit store, 0, 30)
  for second in 31..=90 {
    film(edit store, second, second)
    expect store.live_history() >= 2s
    key_frame = (second - second % 3) * 1s
    _ = store.mark(key_frame, key_frame) catch NoRoom(_) { continue }
  }

  expect Set.of(store.clips().map(clip => clip.span.start.seconds())).size == 4
}

test "a large picture whose start has been overwritten still shows how busy the camera is" {
  var store = Store.new(Settings { ..small(12), peak_bytes_per_second: 1 })
  store.record(at(:key_frame, 0), "x".repeat(80))
  film(edit store, 3, 5)
  expect store.live_history() == 2s and store.room_for_clips() == 0
}

test "an early clip can't take what a busy camera will need" {
  var store = Store.new(Settings { ..small(24), reserve: 15s, peak_bytes_per_second: 1 })
  film(edit store, 0, 10)
  expect store.mark(0s, 10s) fails NoRoom { needed: 11, room: 3 }
}

test "a clip can't take what the reserve needs while it waits for a distant key frame" {
  var store = Store.new(small(20))
  film(edit store, 0, 20, key_frame_seconds: 9)

  // Just now the reserve starts at a key frame, but in 8 seconds it will still need that one.
  expect store.mark(9s, 20s) fails NoRoom { needed: 12, room: 6 }
  _ = store.mark(9s, 14s)
  for second in 21..=60 {
    film(edit store, second, second, key_frame_seconds: 9)
    expect store.live_history() >= 2s
  }
}

test "there's no room for clips while history is short of the reserve" {
  var store = Store.new(Settings { ..small(20), reserve: 19s, peak_bytes_per_second: 1 })
  film(edit store, 0, 20)
  expect store.live_history() == 17s and store.room_for_clips() == 0
}

test "releasing clips makes room at once, even if history has yet to grow back" {
  var store = Store.new(Settings { ..small(40), reserve: 10s, peak_bytes_per_second: 2 })

  // This clip takes most of the store, and then the camera gets four times as busy.
  for second in -128..0 { store.record(at(:key_frame, second), "zz") }
  large = store.mark(-128s, -2s)
  film(edit store, 0, 31)
  expect store.live_history() == 7s and store.room_for_clips() == 0

  store.release(large)
  expect store.room_for_clips() == 24
  _ = store.mark(30s, 31s)
  film(edit store, 32, 99)
  expect store.live_history() == 36s
}

test "history that's exactly the reserve leaves room, and a microsecond less doesn't" {
  (reserve, room) = each((3s, 11), (3s + 1us, 0))
  var store = Store.new(Settings { ..small(20), reserve, peak_bytes_per_second: 1 })

  // Newer footage pushes out this key frame, and then the burst can't be played.
  store.record(at(:key_frame, -20), "8 bytes!")
  store.record(at(:frame, -19), "x".repeat(152))
  film(edit store, 3, 6)
  store.record(at(:frame, 7), "8 bytes!")
  expect store.live_history() == 3s and store.room_for_clips() == room
}

test "the key frame that the reserve starts from is kept, however long ago it was" {
  var store = Store.new(small(20))
  film(edit store, 0, 0)
  store.record(at(:frame, 6), "x".repeat(88))

  // History ends at this key frame, but its last two seconds start from the one before.
  film(edit store, 12, 12)
  expect store.room_for_clips() == 6
  film(edit store, 13, 13)
  expect store.room_for_clips() == 5
  film(edit store, 14, 14)
  expect store.room_for_clips() == 12
}

test "one late key frame doesn't take room from clips for ever" {
  var store = Store.new(small(20))
  film(edit store, 0, 12, key_frame_seconds: 12)
  for second in 13..=21 {
    film(edit store, second, second)
    expect store.room_for_clips() == 3
  }

  // A whole window has now been filmed since a key frame came on time.
  film(edit store, 22, 23)
  expect store.room_for_clips() == 12
}

test "sound from before the camera started takes no room from clips" {
  var store = Store.new(small(20))
  for second in -99..0 { store.record(at(:sound, second), "hum.") }
  film(edit store, 0, 1)
  expect store.room_for_clips() == 12
}

test "a clip stays in place while recording goes round many times" {
  var store = Store.new(small(12))
  film(edit store, 0, 7)
  clip = store.mark(4s, 5s)
  film(edit store, 8, 200)
  expect clip.span == Span { start: 3s, end: 5s }
  expect shown(store.slices(clip)) == "K003 s003 f004 s004 f005 s005"
  expect store.live() == Span { start: 192s, end: 200s }
}

test "overlapping clips share chunks, and each keeps its own" {
  var store = Store.new(small(12))
  film(edit store, 0, 7)
  run = store.mark(3s, 5s)
  expect store.room_for_clips() == 1
  dive = store.mark(4s, 6s)
  again = store.mark(3s, 5s)
  expect store.room_for_clips() == 0 and store.clips() == [run, dive, again]

  store.release(run)
  expect store.clips() == [dive, again]
  store.release(dive)
  expect store.room_for_clips() == 1
  film(edit store, 8, 99)
  expect shown(store.slices(again)) == "K003 s003 f004 s004 f005 s005"
  store.release(again)
  expect store.room_for_clips() == 4
}

test "a clip that would cut into the reserve is refused until another is released" {
  var store = Store.new(small(12))
  film(edit store, 0, 7)
  first = store.mark(0s, 2s)
  expect store.mark(6s, 7s) fails NoRoom { needed: 2, room: 1 }
  expect store.clips() == [first] and store.room_for_clips() == 1
  expect shown(store.replay(6s, 7s)) == "K006 s006 f007 s007"
  store.release(first)
  expect store.mark(6s, 7s).number == 2
}

test "a chunk that has none of a clip's packets isn't pinned" {
  var store = Store.new(small(12))
  store.record(at(:key_frame, 0), "8 bytes!")
  store.record(Header { kind: :frame, time: 0.5s, duration: 0s }, "8 others")
  store.record(at(:sound, 0), "lagging.")
  _ = store.mark(0s, 0s)
  expect store.room_for_clips() == 2
}

test "releasing a clip twice can't unpin another" {
  var store = Store.new(small(12))
  film(edit store, 0, 2)
  released = store.mark(0s, 1s)
  store.release(released)
  kept = store.mark(0s, 1s)
  expect store.release(released) fails NotSaved { number: 1 }
  expect store.slices(released) fails NotSaved { number: 1 }
  expect store.slice(released, 0) fails NotSaved { number: 1 }
  film(edit store, 3, 99)
  expect shown(store.slices(kept)) == "K000 s000 f001 s001"
}

test "a clip can be played a slice at a time while recording continues" {
  var store = Store.new(small(12)), played = List<Text>()
  film(edit store, 0, 2)
  clip = store.mark(0s, 1s)
  while store.slice(clip, played.size) is some(slice) {
    played.push(slice.bytes.utf8_lossy())
    film(edit store, played.size * 30, played.size * 30 + 29)
  }

  expect played == ["K000", "s000", "f001", "s001"]
}

test "a player that takes a slice at a time is told where a split packet starts and ends" {
  var store = Store.new(small(12))
  store.record(at(:key_frame, 0), "a big picture")
  store.record(at(:sound, 0), "ssh")
  clip = store.mark(0s, 0s)
  expect store.slice(clip, 0) == Slice {
    header: at(:key_frame, 0),
    bytes: "a big pi",
    starts_packet: true,
    ends_packet: false,
  }

  expect store.slice(clip, 1)
    == Slice { header: at(:key_frame, 0), bytes: "cture", starts_packet: false, ends_packet: true }
  expect store.slice(clip, 2)
    == Slice { header: at(:sound, 0), bytes: "ssh", starts_packet: true, ends_packet: true }
  expect store.slice(clip, each(Int.min_value(), -1, 3, Int.max_value())) is none
}

test "reordered frames come with the later pictures that they need" {
  var store = Store.new(small(12))
  film_reordered(edit store, -1, ["K0", "P3", "B1", "B2", "K6", "B4", "B5", "P9", "B7", "B8"])
  expect shown(store.replay(1s, 1s)) == "K0 P3 B1"

  // K6 is decoded before this moment, but it's shown after it.
  expect shown(store.replay(5s, 5s)) == "K0 P3 B1 B2 K6 B4 B5"

  // B4 and B5 need P3, so they're left out.
  expect shown(store.replay(6s, 7s)) == "K6 P9 B7"
}

test "joining a reordered stream loses only the frames that look back past the key frame" {
  var store = Store.new(small(12))
  film_reordered(edit store, 3, ["K6"])
  expect film_reordered(edit store, 4, ["B4"]) fails :needs_key_frame
  film_reordered(edit store, 6, ["P9", "B7", "B8"])
  expect shown(store.replay(6s, 7s)) == "K6 P9 B7"
}

test "key frames are shown in order, and nothing is shown before it's decoded" {
  var store = Store.new(small(12))
  film_reordered(edit store, 0, ["K3"])
  expect film_reordered(edit store, 1, ["K3"]) fails :out_of_order(_)
  expect film_reordered(edit store, 9, ["K8"]) fails :bad_timing
  expect store.record(Header { ..at(:sound, 9), decode_lead: 1us }, "s") fails :bad_timing
}

test "a refusal tells the volunteer what's wrong" {
  expect "{NoRoom { needed: 2, room: 1 }}"
    == "the clip needs 2 more chunks, and the reserve leaves 1"
  expect "{Unavailable.too_old(90s)}" == "live history only goes back to 90s"
  expect "{NotSaved { number: 3 }}" == "clip 3 isn't in the store"
  expect "{NotWaiting { number: 3 }}" == "booking 3 isn't waiting"
  expect "{BadTrim.backwards}" == "the clip would end before it starts"
  expect "{BadTrim.outside_clip(Span { start: 10s, end: 35s })}"
    == "the clip only runs from 10s to 35s"
  expect "{Rejected.late_sound}" == "the sound is max_lag or more behind the pictures"
  expect "{Rejected.too_far_ahead(9.96s)}" == "the packet is more than longest_jump ahead of 9.96s"
  expect "{BadSettings.not_positive("max_lag")}" == "max_lag has to be more than zero"
  expect "{BadSettings.jump_too_short(3s)}"
    == "longest_jump has to be at least 3s, to allow for max_lag"
}

test "times from anywhere in a Duration's range are safe" (headers: List<Header>) {
  var store = Store.new(small(20))
  for header in headers {
    store.record(header, "bytes") catch _ { continue }
    live = store.live() else continue
    first = store.replay(live.end, live.end)[0].header
    expect first.kind is :key_frame and live.start <= first.time <= live.end
    clip = store.mark(live.start, live.end) catch NoRoom(_) { continue }
    expect clip.span == live

    again = store.mark(live.start, live.end)
    trimmed = store.trim(again, live.end, live.end)
    expect store.slices(trimmed) == store.replay(live.end, live.end)
  }
}
