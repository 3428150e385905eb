// The main job: making a store, recording, replaying, marking and playing. Each other topic has a
// file of its own in tests/.

import ./tests/support/packets { shown }
import ./tests/support/small_store { at, film, film_reordered, small }

test "a replay goes back to the key frame, and has its sound" {
  var store = Store.new(small(10))
  film(edit store, 0, 7)
  expect shown(store.replay(4.5s, 6s)) == "K003 s003 f004 s004 f005 s005 K006 s006"
  expect shown(store.replay(6s, 6s)) == "K006 s006"
}

test "live history counts only what can be played" {
  var store = Store.new(small(10))
  expect store.live_history() == 0s
  film(edit store, 0, 9)
  expect store.live_history() == 9s

  // Seconds 1 and 2 are still in memory, but their key frame isn't.
  film(edit store, 10, 10)
  expect store.live() == Span { start: 3s, end: 10s } and store.live_history() == 7s
}

test "footage that isn't live is refused, and not cut short" {
  var store = Store.new(small(10))
  expect store.replay(0s, 0s) fails :no_history
  film(edit store, 0, 10)
  expect store.replay(3s - 1us, 5s) fails :too_old(3s)
  expect store.replay(5s, 10s + 1us) fails :not_recorded_yet(10s)
  expect store.replay(5s, 4s) fails :backwards
}

test "a packet can span several chunks" {
  var store = Store.new(small(10))
  store.record(at(:sound, 0), "ssh")
  store.record(at(:key_frame, 0), "a very large picture")
  slices = store.replay(0s, 0s)
  expect slices.map(slice => slice.bytes.utf8_lossy()) == ["a ver", "y large ", "picture", "ssh"]
  expect slices.map(slice => slice.ends_packet) == [false, false, true, true]
  expect shown(slices) == "a very large picture ssh"
}

test "frames are rejected until there's a key frame that they can be shown from" {
  var store = Store.new(small(10))
  expect store.record(at(:frame, -1), "f") fails :needs_key_frame
  film(edit store, 0, 0)
  expect store.record(at(:frame, 1), "x".repeat(73)) fails :too_large(72)
  expect store.record(at(:frame, 2), "f") fails :needs_key_frame
  film(edit store, 3, 4)
  expect shown(store.replay(0s, 4s)) == "K000 s000 K003 s003 f004 s004"
}

test "rejected sound and empty packets cost no pictures" {
  var store = Store.new(small(10))
  film(edit store, 0, 0)
  expect store.record(at(:sound, 0), "again") fails :out_of_order(_)
  expect store.record(at(:frame, 1), "") fails :empty
  film(edit store, 1, 1)
  expect shown(store.replay(0s, 1s)) == "K000 s000 f001 s001"
}

test "an empty key frame is a lost one" {
  var store = Store.new(small(10))
  film(edit store, 0, 2)
  expect store.record(at(:key_frame, 3), "") fails :empty
  expect store.record(at(:frame, 4), "f004") fails :needs_key_frame
  film(edit store, 6, 7)
  expect shown(store.replay(4s, 7s)) == "K000 s000 f001 s001 f002 s002 K006 s006 f007 s007"
}

data Stop {}

test "each_packet stops at its closure's first failure" {
  var store = Store.new(small(10)), visits = 0
  film(edit store, 0, 1)
  expect each_packet(store.replay(0s, 1s), (_, _) => {
    visits += 1
    fail Stop {}
  }) fails Stop {}

  expect visits == 1
}

test "impossible settings are refused" {
  expect Store.new(small(0)) fails :not_positive("chunk_count")
  expect Store.new(Settings { ..small(10), chunk_size: -1 }) fails :not_positive("chunk_size")
  expect Store.new(Settings { ..small(10), max_lag: 0s }) fails :not_positive("max_lag")
  expect Store.new(small(Int.max_value())) fails :too_much_memory
  expect Store.new(Settings { ..small(10), reserve: -1us }) fails :negative_reserve
  expect Store.new(Settings { ..small(10), key_frame_interval: 0s }) fails :not_positive(_)
  expect Store.new(Settings { ..small(10), peak_bytes_per_second: 0 }) fails :not_positive(_)
  expect Store.new(Settings { ..small(10), peak_bytes_per_second: 1 << 62 }) fails :too_much_memory
}

test "a clip stays in place while recording goes round many times" {
  var store = Store.new(small(12))
  film(edit store, 0, 7)
  clip = store.mark(4s, 5s)
  film(edit store, 8, 200)
  expect clip.span == Span { start: 3s, end: 5s }
  expect shown(store.slices(clip)) == "K003 s003 f004 s004 f005 s005"
  expect store.live() == Span { start: 192s, end: 200s }
}

test "overlapping clips share chunks, and each keeps its own" {
  var store = Store.new(small(12))
  film(edit store, 0, 7)
  run = store.mark(3s, 5s)
  expect store.room_for_clips() == 1
  dive = store.mark(4s, 6s)
  again = store.mark(3s, 5s)
  expect store.room_for_clips() == 0 and store.clips() == [run, dive, again]

  store.release(run)
  expect store.clips() == [dive, again]
  store.release(dive)
  expect store.room_for_clips() == 1
  film(edit store, 8, 99)
  expect shown(store.slices(again)) == "K003 s003 f004 s004 f005 s005"
  store.release(again)
  expect store.room_for_clips() == 4
}

test "a clip that would cut into the reserve is refused until another is released" {
  var store = Store.new(small(12))
  film(edit store, 0, 7)
  first = store.mark(0s, 2s)
  expect store.mark(6s, 7s) fails NoRoom { needed: 2, room: 1 }
  expect store.clips() == [first] and store.room_for_clips() == 1
  expect shown(store.replay(6s, 7s)) == "K006 s006 f007 s007"
  store.release(first)
  expect store.mark(6s, 7s).number == 2
}

test "a chunk that has none of a clip's packets isn't pinned" {
  var store = Store.new(small(12))
  store.record(at(:key_frame, 0), "8 bytes!")
  store.record(Header { kind: :frame, time: 0.5s, duration: 0s }, "8 others")
  store.record(at(:sound, 0), "lagging.")
  _ = store.mark(0s, 0s)
  expect store.room_for_clips() == 2
}

test "releasing a clip twice can't unpin another" {
  var store = Store.new(small(12))
  film(edit store, 0, 2)
  released = store.mark(0s, 1s)
  store.release(released)
  kept = store.mark(0s, 1s)
  expect store.release(released) fails NotSaved { number: 1 }
  expect store.slices(released) fails NotSaved { number: 1 }
  expect store.slice(released, 0) fails NotSaved { number: 1 }
  film(edit store, 3, 99)
  expect shown(store.slices(kept)) == "K000 s000 f001 s001"
}

test "a clip can be played a slice at a time while recording continues" {
  var store = Store.new(small(12)), played = List<Text>()
  film(edit store, 0, 2)
  clip = store.mark(0s, 1s)
  while store.slice(clip, played.size) is some(slice) {
    played.push(slice.bytes.utf8_lossy())
    film(edit store, played.size * 30, played.size * 30 + 29)
  }

  expect played == ["K000", "s000", "f001", "s001"]
}

test "a player that takes a slice at a time is told where a split packet starts and ends" {
  var store = Store.new(small(12))
  store.record(at(:key_frame, 0), "a big picture")
  store.record(at(:sound, 0), "ssh")
  clip = store.mark(0s, 0s)
  expect store.slice(clip, 0) == Slice {
    header: at(:key_frame, 0),
    bytes: "a big pi",
    starts_packet: true,
    ends_packet: false,
  }

  expect store.slice(clip, 1)
    == Slice { header: at(:key_frame, 0), bytes: "cture", starts_packet: false, ends_packet: true }
  expect store.slice(clip, 2)
    == Slice { header: at(:sound, 0), bytes: "ssh", starts_packet: true, ends_packet: true }
  expect store.slice(clip, each(Int.min_value(), -1, 3, Int.max_value())) is none
}

test "reordered frames come with the later pictures that they need" {
  var store = Store.new(small(12))
  film_reordered(edit store, -1, ["K0", "P3", "B1", "B2", "K6", "B4", "B5", "P9", "B7", "B8"])
  expect shown(store.replay(1s, 1s)) == "K0 P3 B1"

  // K6 is decoded before this moment, but it's shown after it.
  expect shown(store.replay(5s, 5s)) == "K0 P3 B1 B2 K6 B4 B5"

  // B4 and B5 need P3, so they're left out.
  expect shown(store.replay(6s, 7s)) == "K6 P9 B7"
}

test "joining a reordered stream loses only the frames that look back past the key frame" {
  var store = Store.new(small(12))
  film_reordered(edit store, 3, ["K6"])
  expect film_reordered(edit store, 4, ["B4"]) fails :needs_key_frame
  film_reordered(edit store, 6, ["P9", "B7", "B8"])
  expect shown(store.replay(6s, 7s)) == "K6 P9 B7"
}

test "key frames are shown in order, and nothing is shown before it's decoded" {
  var store = Store.new(small(12))
  film_reordered(edit store, 0, ["K3"])
  expect film_reordered(edit store, 1, ["K3"]) fails :out_of_order(_)
  expect film_reordered(edit store, 9, ["K8"]) fails :bad_timing
  expect store.record(Header { ..at(:sound, 9), decode_lead: 1us }, "s") fails :bad_timing
}

test "a refusal tells the volunteer what's wrong" {
  expect "{NoRoom { needed: 2, room: 1 }}"
    == "the clip needs 2 more chunks, and the reserve leaves 1"
  expect "{Unavailable.too_old(90s)}" == "live history only goes back to 90s"
  expect "{NotSaved { number: 3 }}" == "clip 3 isn't in the store"
  expect "{NotWaiting { number: 3 }}" == "booking 3 isn't waiting"
  expect "{BadTrim.backwards}" == "the clip would end before it starts"
  expect "{BadTrim.outside_clip(Span { start: 10s, end: 35s })}"
    == "the clip only runs from 10s to 35s"
  expect "{Rejected.late_sound}" == "the sound is max_lag or more behind the pictures"
  expect "{Rejected.too_far_ahead(9.96s)}" == "the packet is more than longest_jump ahead of 9.96s"
  expect "{BadSettings.not_positive("max_lag")}" == "max_lag has to be more than zero"
  expect "{BadSettings.jump_too_short(3s)}"
    == "longest_jump has to be at least 3s, to allow for max_lag"
}

test "times from anywhere in a Duration's range are safe" (headers: List<Header>) {
  var store = Store.new(small(20))
  for header in headers {
    store.record(header, "bytes") catch _ { continue }
    live = store.live() else continue
    first = store.replay(live.end, live.end)[0].header
    expect first.kind is :key_frame and live.start <= first.time <= live.end
    clip = store.mark(live.start, live.end) catch NoRoom(_) { continue }
    expect clip.span == live

    again = store.mark(live.start, live.end)
    trimmed = store.trim(again, live.end, live.end)
    expect store.slices(trimmed) == store.replay(live.end, live.end)
  }
}
