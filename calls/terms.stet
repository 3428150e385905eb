// The terms that the store's claims are written in. Only claims use them.

part of sideline

// Every packet that record has accepted, in order, whether or not the store still has it.
pub spec fn Store.recording(self) -> [Packet] {
  @timeline.added.map(entry => packet_of(entry, @ring.stream))
}

// If the clip was saved before, it still is, with the same headers and the same bytes.
pub spec fn Store.has_kept(self, clip: Clip, before: Store) -> Bool {
  saved = before.saved.get(clip) else return true
  identical(@saved.get(clip), some(saved))
    and every place in saved.places { @ring.has_kept(place.piece, before.ring) }
}

pub spec fn Store.is_live(self, from: Duration, to: Duration) -> Bool {
  @live() is some(live) and live.start <= from <= to <= live.end
}

pub spec fn Store.awaits_key_frame(self) -> Bool { @timeline.unbroken_since is none }

// The packet is the same as the last picture that was accepted, none of which has been overwritten.
pub spec fn Store.is_live_repeat(self, offered: Packet) -> Bool {
  any entry in @timeline.added {
    entry.header == @timeline.last_picture
      and entry.position >= @ring.start
      and packet_of(entry, @ring.stream) == offered
  }
}

pub spec fn Store.would_accept(self, header: Header, size: Size) -> Bool {
  @rejection(header, size) is none
}

// The time of the last packet that record was given, whether or not it was accepted.
pub spec fn Store.last_offered_time(self) -> Duration? { @timeline.last_offered_time }

// It's in microseconds, since a Duration's arithmetic stops at the ends of its range.
pub spec fn Store.is_too_far_ahead(self, time: Duration) -> Bool {
  jump = @settings.longest_jump else return false
  previous = @last_offered_time() else return false
  @recording().size > 0
    and time.micros() - previous.micros() > jump.micros()
    and every packet in @recording() { time.micros() - packet.header.time.micros() > jump.micros() }
}

pub spec fn Store.is_greatest_time(self, time: Duration) -> Bool {
  (any packet in @recording() { packet.header.time == time })
    and every packet in @recording() { packet.header.time <= time }
}

pub spec fn Store.camera_has_kept_to_peak(self) -> Bool {
  has_kept_to_peak(@settings, @recording())
}

pub spec fn Store.is_waiting(self, booking: Booking) -> Bool { @waiting.has(booking) }

pub spec fn Store.is_saved_whole(self, booking: Booking) -> Bool {
  @saved.has(Clip { number: booking.number, span: booking.span })
}

// The clip that has as much of a booking as is live.
pub spec fn Store.clip_so_far(self, booking: Booking) -> Clip {
  end = if @live() is some(live) and live.end < booking.span.end {
    live.end
  } else {
    booking.span.end
  }

  Clip { number: booking.number, span: Span { start: booking.span.start, end } }
}

pub spec fn Store.has_saved_all_it_can(self) -> Bool {
  every booking, _ in @waiting { not @has_reached(booking.span.end) }
}

// This booking isn't waiting, and the other bookings, the clips and the recording are as they were.
pub spec fn Store.leaves_all_but(self, booking: Booking, before: Store) -> Bool {
  (every other: Booking {
    @is_waiting(other) == (other != booking and before.is_waiting(other))
  })
    and (every clip: Clip { @has_kept(clip, before) })
    and @recording() == before.recording()
}

// The allowance has room for the peak rate, from a picture until an end is sure to be live.
spec fn allows_for(hold: Hold, picture: Entry, end: Duration, settings: Settings) -> Bool {
  seconds = config.seconds_to_wait(settings, footage.decoded_at(picture.header), end)
  picture.header.kind is not :sound
    and picture.position + seconds * settings.peak_bytes_per_second
      <= hold.allowance_end * settings.chunk_size
}

// A chunk has a pin for each clip that has it, and no others.
spec fn pins_just(saved: Map<Clip, Saved>, ring: Ring) -> Bool {
  every chunk: Size {
    ring.pins(chunk) == saved.values().count(each => each.chunks.has(chunk))
  }
}

// The ring holds the chunks from the earliest booking's first one onward, and no others.
spec fn holds_just(waiting: Map<Booking, Hold>, ring: Ring) -> Bool {
  (every _, hold in waiting { 0 < ring.opened - hold.first_chunk <= ring.held })
    and (ring.held == 0 or any _, hold in waiting { ring.opened - hold.first_chunk == ring.held })
}

// If the ring holds the chunks that a packet of this size opens, the reserve still has its own.
spec fn Store.can_hold(self, size: Size) -> Bool {
  @waiting.is_empty() or @ring.chunks_to_open(size) <= @ring.unpinned - @reserved_chunks
}
