// Why a booking holds all its footage, and why its allowance is enough for a camera that keeps to
// its peak rate.

part of sideline

proof fn starts_at_held_key_frame(store: Store, booking: Booking, nearest: Duration) {
  require store.is_waiting(booking)
  require is_nearest_start(nearest, booking.span.start, store.recording())
  claim nearest == booking.span.start
  claim store.timeline.plays_from(booking.span.start, store.ring.held_start())

  hold = store.waiting.get(booking) else return
  prove store.timeline.plays_from(booking.span.start, hold.first_chunk * store.ring.chunk_size)
  prove store.ring.held_start() <= hold.first_chunk * store.ring.chunk_size
}

// A booking that still waits has an allowance for the next packet, if that keeps to the rate too.
proof fn next_packet_is_allowed_for(store: Store, next: Packet) {
  claim if has_kept_to_peak(store.settings, store.recording() + [next]) {
    has_kept_to_peak(store.settings, store.recording()) and every booking, hold in store.waiting {
      store.has_reached(booking.span.end)
        or store.ring.end + next.bytes.size <= hold.allowance_end * store.ring.chunk_size
    }
  }

  prove every clock: [Int] {
    if keeps_peak(store.settings, store.recording() + [next], clock) {
      has_kept_to_peak(store.settings, store.recording()) and every booking, hold in store.waiting {
        store.has_reached(booking.span.end)
          or store.ring.end + next.bytes.size <= hold.allowance_end * store.ring.chunk_size
      }
    }
  } by {
    camera.kept_peak_before(store.settings, store.recording(), next, clock)
    prove every booking, hold in store.waiting {
      if not store.has_reached(booking.span.end) {
        store.ring.end + store.settings.peak_bytes_per_second
          <= hold.allowance_end * store.ring.chunk_size
      }
    } by {
      waiting_footage_is_live(store, booking)
      a_second_is_left(store, clock[..store.recording().size], booking.span.end, hold)
    }
  }
}

// Until an end is live, the pictures haven't got max_lag past it. So the allowance's last second is
// still unused.
proof fn a_second_is_left(store: Store, clock: [Int], end: Duration, hold: Hold) {
  require keeps_peak(store.settings, store.recording(), clock)
  require store.live() is not none and not store.has_reached(end)
  require any picture in store.timeline.added { allows_for(hold, picture, end, store.settings) }
  claim store.ring.end + store.settings.peak_bytes_per_second
    <= hold.allowance_end * store.ring.chunk_size

  index =
    store.timeline.added.find_where(each => allows_for(hold, each, end, store.settings)) else return
  booked_at = footage.decoded_at(store.timeline.added[index].header)
  seconds = config.seconds_to_wait(store.settings, booked_at, end) - 1
  camera.clock_is_at_last_picture(store.recording(), clock, index)
  prove clock[index] == booked_at.micros()
  prove clock[clock.size - 1] < end.micros() + store.settings.max_lag.micros()
  camera.last_seconds_fit(
    store.recording(),
    clock,
    store.settings.peak_bytes_per_second,
    index,
    seconds,
  )
  prove size_of(store.recording()[index..])
    == store.timeline.added[index..].sum(later => later.size)
}
