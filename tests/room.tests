// The room for clips, mostly with cameras that don't keep to their settings.

import sideline { NoRoom, Settings, Store }
import ./support/small_store { at, film, small }

test "a store has to be large enough for its reserve" {
  expect Store.new(small(7)) fails :too_few_chunks(8)
  expect Store.new(small(8)).room_for_clips() == 0
  expect Store.new(small(20)).room_for_clips() == 12
  expect Store.new(Settings { ..small(20), reserve: 2s + 1us }).room_for_clips() == 11

  ages = (1 << 60) * 1us
  expect Store.new(Settings {
    ..small(20),
    reserve: ages,
    key_frame_interval: ages,
  }) fails :too_few_chunks(2_305_843_009_217)
}

test "a camera that's busier than was promised gets the room that it really needs" {
  var store = Store.new(Settings { ..small(20), peak_bytes_per_second: 1 })
  expect store.room_for_clips() == 18
  film(edit store, 0, 30)
  expect store.room_for_clips() == 12
}

test "a camera whose key frames are too far apart gets the room that it really needs" {
  var store = Store.new(small(20))
  film(edit store, 0, 0)
  for second in 1..=11 { store.record(at(:frame, second), "8 bytes!") }
  expect store.room_for_clips() == 7
}

test "a camera whose sound is too far ahead gets the room that it really needs" {
  var store = Store.new(small(30))
  for second in 0..=9 { store.record(at(:sound, second), "8 bytes!") }
  store.record(at(:key_frame, 0), "8 bytes!")
  expect store.room_for_clips() == 18
}

test "pictures that have lost their key frame still show how busy the camera is" {
  var store = Store.new(Settings { ..small(12), peak_bytes_per_second: 1 })
  film(edit store, 0, 30)
  for second in 31..=90 {
    film(edit store, second, second)
    expect store.live_history() >= 2s
    key_frame = (second - second % 3) * 1s
    _ = store.mark(key_frame, key_frame) catch NoRoom(_) { continue }
  }

  expect Set.of(store.clips().map(clip => clip.span.start.seconds())).size == 4
}

test "a large picture whose start has been overwritten still shows how busy the camera is" {
  var store = Store.new(Settings { ..small(12), peak_bytes_per_second: 1 })
  store.record(at(:key_frame, 0), "x".repeat(80))
  film(edit store, 3, 5)
  expect store.live_history() == 2s and store.room_for_clips() == 0
}

test "an early clip can't take what a busy camera will need" {
  var store = Store.new(Settings { ..small(24), reserve: 15s, peak_bytes_per_second: 1 })
  film(edit store, 0, 10)
  expect store.mark(0s, 10s) fails NoRoom { needed: 11, room: 3 }
}

test "a clip can't take what the reserve needs while it waits for a distant key frame" {
  var store = Store.new(small(20))
  film(edit store, 0, 20, key_frame_seconds: 9)

  // Just now the reserve starts at a key frame, but in 8 seconds it will still need that one.
  expect store.mark(9s, 20s) fails NoRoom { needed: 12, room: 6 }
  _ = store.mark(9s, 14s)
  for second in 21..=60 {
    film(edit store, second, second, key_frame_seconds: 9)
    expect store.live_history() >= 2s
  }
}

test "there's no room for clips while history is short of the reserve" {
  var store = Store.new(Settings { ..small(20), reserve: 19s, peak_bytes_per_second: 1 })
  film(edit store, 0, 20)
  expect store.live_history() == 17s and store.room_for_clips() == 0
}

test "releasing clips makes room at once, even if history has yet to grow back" {
  var store = Store.new(Settings { ..small(40), reserve: 10s, peak_bytes_per_second: 2 })

  // This clip takes most of the store, and then the camera gets four times as busy.
  for second in -128..0 { store.record(at(:key_frame, second), "zz") }
  large = store.mark(-128s, -2s)
  film(edit store, 0, 31)
  expect store.live_history() == 7s and store.room_for_clips() == 0

  store.release(large)
  expect store.room_for_clips() == 24
  _ = store.mark(30s, 31s)
  film(edit store, 32, 99)
  expect store.live_history() == 36s
}

test "history that's exactly the reserve leaves room, and a microsecond less doesn't" {
  (reserve, room) = each((3s, 11), (3s + 1us, 0))
  var store = Store.new(Settings { ..small(20), reserve, peak_bytes_per_second: 1 })

  // Newer footage pushes out this key frame, and then the burst can't be played.
  store.record(at(:key_frame, -20), "8 bytes!")
  store.record(at(:frame, -19), "x".repeat(152))
  film(edit store, 3, 6)
  store.record(at(:frame, 7), "8 bytes!")
  expect store.live_history() == 3s and store.room_for_clips() == room
}

test "the key frame that the reserve starts from is kept, however long ago it was" {
  var store = Store.new(small(20))
  film(edit store, 0, 0)
  store.record(at(:frame, 6), "x".repeat(88))

  // History ends at this key frame, but its last two seconds start from the one before.
  film(edit store, 12, 12)
  expect store.room_for_clips() == 6
  film(edit store, 13, 13)
  expect store.room_for_clips() == 5
  film(edit store, 14, 14)
  expect store.room_for_clips() == 12
}

test "one late key frame doesn't take room from clips for ever" {
  var store = Store.new(small(20))
  film(edit store, 0, 12, key_frame_seconds: 12)
  for second in 13..=21 {
    film(edit store, second, second)
    expect store.room_for_clips() == 3
  }

  // A whole window has now been filmed since a key frame came on time.
  film(edit store, 22, 23)
  expect store.room_for_clips() == 12
}

test "sound from before the camera started takes no room from clips" {
  var store = Store.new(small(20))
  for second in -99..0 { store.record(at(:sound, second), "hum.") }
  film(edit store, 0, 1)
  expect store.room_for_clips() == 12
}
