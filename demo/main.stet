// A sevens match on a small store, with a made-up camera. The volunteer books the first try with
// its celebration, marks the others, and lets the oldest clip go when there's no room for a new
// one. At full time they watch the clips, and trim each one to make room for the next match.

import sideline { Booking, Clip, Header, Kind, NoRoom, Settings, Store }

const match_seconds = 14 * 60
const frames_per_second = 25
const first_try_second = 95
const later_try_seconds: List<Int> = [101, 260, 415, 590, 777]

// Records a second of pictures and sound. A real program gets these packets from its encoder.
fn film(edit store: Store, second: Int) {
  duration = 1s / frames_per_second
  for frame in second * frames_per_second..(second + 1) * frames_per_second {
    time = frame * duration
    (kind, size) = if frame % 50 == 0 { (Kind.key_frame, 30_000) } else { (Kind.frame, 3_000) }
    record(edit store, Header { kind, time, duration }, List.filled(size, u8(0)))
    record(edit store, Header { kind: :sound, time, duration }, List.filled(400, u8(0)))
  }
}

// One bad packet is no reason to stop recording.
fn record(edit store: Store, header: Header, bytes: [u8]) {
  store.record(header, bytes) catch e { Log.line("dropped the packet at {header.time}: {e}") }
}

// Saves the last 15 seconds.
fn mark_try(edit store: Store) {
  live = store.live() else return Console.print("There's nothing to replay yet.")
  from = max(live.start, live.end - 15s)
  loop {
    clip = store.mark(from, live.end) catch NoRoom(refusal) {
      oldest = store.clips().first() else return Console.print("Refused: {refusal}.")
      Console.print("Refused: {refusal}. Releasing clip {oldest.number}.")
      store.release(oldest)
      continue
    }

    Console.print("Try! Saved {describe(clip)}. {status(store)}")
    return
  }
}

// Books the last 15 seconds, and the next 8.
fn book_try(edit store: Store) -> Booking? {
  live = try store.live()
  booking = store.book(max(live.start, live.end - 15s), live.end + 8s) catch refusal {
    Console.print("Refused: {refusal}.")
    return none
  }

  Console.print(
    "Try! Booked clip {booking.number}, to {match_clock(booking.span.end)}. {status(store)}"
  )
  booking
}

// Recording saves a booking by itself, so this only has to tell the volunteer.
fn announce_if_over(store: Store, booking: Booking) -> Bool {
  match store.status(booking) {
    :waiting => return false
    :saved(clip) => Console.print("The celebration is over. Saved {describe(clip)}.")
    :cut_short(clip) => Console.print("The celebration was cut short. Saved {describe(clip)}.")
    :gone => Console.print("Booking {booking.number} is gone.")
  }

  true
}

// A real program gives each packet to its decoder, or writes it to a file.
fn play(store: Store, clip: Clip) {
  var pictures = 0, sounds = 0
  sideline.each_packet(store.slices(clip), (header, _bytes) => {
    if header.kind is :sound { sounds += 1 } else { pictures += 1 }
  })

  Console.print("Played {describe(clip)}: {pictures} pictures and {sounds} sounds.")
}

// Keeps the last 6 seconds of a clip. The new clip takes the old one's place.
fn trim_try(edit store: Store, clip: Clip) {
  trimmed = store.trim(clip, max(clip.span.start, clip.span.end - 6s), clip.span.end)
  Console.print("Trimmed it to {describe(trimmed)}. {status(store)}")
}

fn describe(clip: Clip) -> Text {
  "clip {clip.number}, {match_clock(clip.span.start)} to {match_clock(clip.span.end)}"
}

fn status(store: Store) -> Text {
  "Live history is {store.live_history().seconds()} s, and clips may pin "
    + "{store.room_for_clips()} more chunks."
}

fn match_clock(time: Duration) -> Text {
  "{time.seconds() / 60}:{(time.seconds() % 60).zero_pad(2)}"
}

fn main() {
  var store = Store.new(Settings {
    chunk_count: 100,
    chunk_size: 128 << 10,
    reserve: 45s,
    peak_bytes_per_second: 120_000,
    longest_jump: 10s,
  })

  var booked: Booking? = none
  for second in 0..match_seconds {
    film(edit store, second)
    if second == first_try_second { booked = book_try(edit store) }
    if booked is some(booking) and announce_if_over(store, booking) { booked = none }
    if later_try_seconds.has(second) { mark_try(edit store) }
  }

  Console.print("Full time. {status(store)}")
  for clip in store.clips() {
    play(store, clip)
    trim_try(edit store, clip)
  }
}
