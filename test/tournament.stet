// Records a whole day's tournament at its real size, checks every clip's bytes before it's
// released, and prints how long the store took.

import sideline { Booking, Clip, Header, Kind, NoRoom, Settings, Store }

const hours = 8
const tick = 20ms  // There are 50 pictures and 50 sounds in a second, at about 12 Mbit/s.
const ticks_per_key_frame = 100
const ticks_per_try = 4_567
const ticks_per_bad_stamp = 10_000
const sound_lag_ticks = 10
const reserve = 2m
const crowd = 2_000

// Each packet is a different window on the same noise, so that it can be checked without a copy.
fn payload(noise: [u8], header: Header) -> [u8] {
  number = header.time / tick
  size = match header.kind {
    :key_frame => 300_000
    :frame => 22_000 + number % 9_973
    :sound => 400
  }

  start = (number * 3 + Int(header.kind)).floor_mod(noise.size - 300_000)
  noise[start..start + size]
}

fn picture_at(number: Int) -> Header {
  kind = if number % ticks_per_key_frame == 0 { Kind.key_frame } else { :frame }
  Header { kind, time: number * tick, duration: tick }
}

fn sound_at(number: Int) -> Header { Header { kind: :sound, time: number * tick, duration: tick } }

fn offer_bad_stamp(edit store: Store, now: Int) {
  store.record(sound_at(now + 1h / tick), "a stray sound") catch :too_far_ahead(_) { return }
  panic("a bad stamp was believed")
}

fn verify(store: Store, clip: Clip, noise: [u8]) {
  first = clip.span.start / tick
  var count = 0
  sideline.each_packet(store.slices(clip), (header, bytes) => {
    expected = if count % 2 == 0 {
      picture_at(first + count / 2)
    } else {
      sound_at(first + count / 2)
    }

    if header != expected or bytes != payload(noise, header) { panic("a clip has changed") }
    count += 1
  })

  if first % ticks_per_key_frame != 0 { panic("a clip doesn't start at a key frame") }
  if count != 2 * (clip.span.length() / tick + 1) { panic("a clip is incomplete") }
}

type Totals { marks: Int = 0, refusals: Int = 0, marking: Duration = 0s, verifying: Duration = 0s }

// Saves the last 20 seconds, and releases old clips until there's room.
fn mark_try(edit store: Store, noise: [u8], edit totals: Totals) {
  end = store.live()?.end else panic("there's no live history")
  loop {
    start = Clock.monotonic()
    _ = store.mark(end - 20s, end) catch NoRoom(_) {
      oldest = store.clips()[0]
      verify(store, oldest, noise)
      store.release(oldest)
      totals.refusals += 1
      totals.verifying += Clock.monotonic() - start
      continue
    }

    totals.marks += 1
    totals.marking += Clock.monotonic() - start
    return
  }
}

// Trims both ends of a clip, and returns how long that took.
fn trim_ends(edit store: Store, whole: Clip, noise: [u8]) -> Duration {
  start = Clock.monotonic()
  clip = store.trim(whole, whole.span.start + 5s, whole.span.end - 5s)
  trimming = Clock.monotonic() - start
  verify(store, clip, noise)
  trimming
}

// The store is full of tries, and nearly all of them have left live history.
fn trim_tries(edit store: Store, noise: [u8]) {
  clips = store.clips()
  room = store.room_for_clips()
  var trimming = 0s
  for clip in clips { trimming += trim_ends(edit store, clip, noise) }

  // Each has lost at least 9 seconds, which fill more than 10 chunks.
  freed = store.room_for_clips() - room
  if freed < 10 * clips.size { panic("trimming didn't give the room back") }
  Console.print("Trimmed {clips.size} clips by {freed} chunks, in {trimming / clips.size} each")
}

// Books the longest clip that there's room for, which is all of the final, and then a crowd of
// short ones that all wait at once. Each has to be saved whole.
fn film_final(edit store: Store, noise: [u8], kick_off: Int) {
  for clip in store.clips() { store.release(clip) }
  from = store.live()?.end else panic("there's no live history")
  var to = from + 1h, bookings = List<Booking>()
  while bookings.is_empty() {
    bookings.push(store.book(from, to)) catch NoRoom(_) { to -= 1s }
  }

  for number in 0..crowd {
    bookings.push(store.book(from, from + (1 + number % 500) * tick))
  }

  start = Clock.monotonic()
  for now in kick_off..kick_off + (to - from) / tick {
    for header in [picture_at(now), sound_at(now - sound_lag_ticks)] {
      store.record(header, payload(noise, header))
    }

    if store.live_history() < reserve { panic("live history fell below the reserve") }
  }

  Console.print(
    "Recorded a final of {to - from}, with {bookings.size} bookings, in {Clock.monotonic() - start}"
  )
  for booking in bookings {
    :saved(clip) = store.status(booking) else panic("a booking wasn't saved whole")
    if booking.number % 100 == bookings[0].number % 100 { verify(store, clip, noise) }
  }
}

fn main() {
  noise = Random.bytes(1 << 20)
  var store = Store.new(Settings {
    chunk_count: 1024,
    reserve,
    peak_bytes_per_second: 2_000_000,
    longest_jump: 10s,
  })

  var totals = Totals {}, size = 0, least_history = 24h
  ticks = hours * 1h / tick
  start = Clock.monotonic()
  for now in 0..ticks {
    for header in [picture_at(now), sound_at(now - sound_lag_ticks)] {
      bytes = payload(noise, header)
      store.record(header, bytes)
      size += bytes.size
    }

    if now % ticks_per_bad_stamp == 0 { offer_bad_stamp(edit store, now) }
    if now * tick > reserve + 1s { least_history = min(least_history, store.live_history()) }
    if now % ticks_per_try == ticks_per_try - 1 { mark_try(edit store, noise, edit totals) }
  }

  recording = Clock.monotonic() - start - totals.marking - totals.verifying
  for clip in store.clips() { verify(store, clip, noise) }
  if least_history < reserve { panic("live history fell below the reserve") }
  if totals.refusals == 0 { panic("clips never filled the store") }

  Console.print("Recorded {2 * ticks} packets, {size / 1_000_000} MB, in {recording}")
  Console.print("Marked {totals.marks} clips, in {totals.marking / totals.marks} each")
  Console.print("Ended with {store.clips().size} clips and {store.live_history()} of live history")
  trim_tries(edit store, noise)
  film_final(edit store, noise, ticks)
  final = store.clips()[0]
  Console.print("Trimmed a final of {final.span.length()} in {trim_ends(edit store, final, noise)}")
}
