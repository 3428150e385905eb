// Clips that are booked before they end. While a booking waits, the ring holds its chunks, and room
// is set aside for those that are still to come.

part of sideline

// Refers to a booking in the store that took it. Its span is from its key frame to the end that was
// asked for, and its clip will have the same number.
pub type Booking { pub readonly number: Int, pub readonly span: Span }

Booking is Equal

pub type BookingStatus =
  | waiting
  | saved(Clip)
  | cut_short(Clip)  // It's saved, but its clip ends earlier than was booked.
  | gone             // It was cancelled, or its clip was released or trimmed.

// What a waiting booking has of the ring, by the numbers that chunks get as they're opened. So its
// allowance goes down as recording goes on, without being changed.
type Hold { first_chunk: Size, allowance_end: Size }

// Books a clip whose end may not be live yet. It's saved by the call of record that brings live
// history to that end, or at once if it's there already. A refusal changes nothing.
pub fn Store.book(edit self, from: Duration, to: Duration) -> Booking fails Unavailable | NoRoom {
  claim (fails Unavailable(_)) == not (from <= to and (old self).is_live(from, from))
  claim if succeeds {
    result.span.end == to and is_nearest_start(result.span.start, from, @recording())
  }

  claim if succeeds { result.number == old @last_number + 1 }
  claim if succeeds {
    if @has_reached(to) { @is_saved_whole(result) } else { @is_waiting(result) }
  }

  claim if succeeds {
    (old @ring.unpinned - @ring.unpinned) + (@set_aside() - (old self).set_aside())
      <= (old self).room_for_clips()
  }

  claim if fails { identical(self, old self) }
  claim @recording() == (old self).recording()
  claim every clip: Clip { @has_kept(clip, old self) }
  claim every booking, _ in old @waiting { @is_waiting(booking) }

  if to < from { fail :backwards }
  key = @key_frame_for(from, from)
  if @has_reached(to) {
    clip = @mark(from, to)
    return Booking { number: clip.number, span: clip.span }
  }

  hold = @hold_for(key, to)
  held = max(@ring.held, @ring.opened - hold.first_chunk)
  allowance = hold.allowance_end - @ring.opened
  needed = @ring.unpinned_among_newest(held) + max(0, allowance - @set_aside())
  room = @room_for_clips()
  if needed > room { fail NoRoom { needed, room } }

  @ring.hold_newest(held)
  @last_number += 1
  booking = Booking { number: @last_number, span: Span { start: key.header.time, end: to } }
  @waiting[booking] = hold
  booking
}

// What a booking from a key frame to an end would have of the ring.
fn Store.hold_for(self, key: Entry, end: Duration) -> Hold {
  proved require @timeline.has_key_frame(key)
  claim result.first_chunk < @ring.opened
  claim @timeline.plays_from(key.header.time, result.first_chunk * @ring.chunk_size)
  claim if result.allowance_end - @ring.opened < Size.max_items() {
    any picture in @timeline.added { allows_for(result, picture, end, @settings) }
  }

  last_picture = @timeline.last_picture else panic("live history has a picture")
  Hold {
    first_chunk: @timeline.first_position_for(key) / @ring.chunk_size,
    allowance_end: @ring.opened + config.allowance(@settings, last_picture.decode_time(), end),
  }
}

// Saves a waiting booking up to where live history ends, as cut short.
pub fn Store.stop(edit self, booking: Booking) -> Clip fails NotWaiting {
  claim fails == not (old self).is_waiting(booking) and @leaves_all_but(booking, old self)
  claim if succeeds {
    result == (old self).clip_so_far(booking) and @saved.has(result)
  }

  claim if fails { identical(self, old self) }

  if not @waiting.has(booking) { fail NotWaiting { number: booking.number } }
  @save_booking(booking)
}

// Gives back a waiting booking's room, and saves nothing.
pub fn Store.cancel(edit self, booking: Booking) fails NotWaiting {
  claim fails == not (old self).is_waiting(booking) and @leaves_all_but(booking, old self)
  claim if succeeds { @status(booking) is :gone } else { identical(self, old self) }

  if not @waiting.has(booking) { fail NotWaiting { number: booking.number } }
  remove_booking(edit @waiting, edit @ring, booking)
}

// The waiting bookings, in order of number.
pub fn Store.bookings(self) -> List<Booking> {
  @waiting.keys().sorted_by(booking => booking.number)
}

// Says what has become of a booking.
pub fn Store.status(self, booking: Booking) -> BookingStatus {
  claim (result is :waiting) == @is_waiting(booking)
  claim (result is :saved(_)) == @is_saved_whole(booking)
  claim match result {
    :waiting => true
    :saved(clip) => @saved.has(clip) and clip.number == booking.number and clip.span == booking.span
    :cut_short(clip) => @saved.has(clip) and clip.number == booking.number
    :gone => every clip, _ in @saved { clip.number != booking.number }
  }

  if @waiting.has(booking) { return :waiting }
  for clip, _ in @saved {
    if clip.number == booking.number {
      return if clip.span == booking.span { :saved(clip) } else { :cut_short(clip) }
    }
  }

  :gone
}

// All of a waiting booking's footage so far can be replayed.
pub proof fn waiting_footage_is_live(store: Store, booking: Booking) {
  require store.is_waiting(booking)
  claim store.live() is some(live) and store.is_live(booking.span.start, live.end)

  hold = store.waiting.get(booking) else return
  key = store.timeline.added.first_where(each => {
    each.header.kind is :key_frame and each.header.time == booking.span.start
  }) else return

  prove hold.first_chunk * store.ring.chunk_size >= store.ring.start
  keeps_key_frame(store.timeline, key)
}

// Waiting bookings share their future, so this is the largest allowance that's left.
fn Store.set_aside(self) -> Size {
  claim never panics
  claim every _, hold in @waiting { hold.allowance_end - @ring.opened <= result }
  claim result == 0 or any _, hold in @waiting { hold.allowance_end - @ring.opened == result }

  var largest: Size = 0
  for _, hold in @waiting { largest = max(largest, hold.allowance_end - @ring.opened) }
  largest
}

fn Store.has_reached(self, moment: Duration) -> Bool {
  @live() is some(live) and moment <= live.end
}

// Cuts every booking short, if holding a packet of this size would cut into the reserve.
fn Store.make_way_for(edit self, size: Size) {
  claim @can_hold(size)
  claim if (old @ring).chunks_to_open(size) <= (old self).set_aside() { identical(self, old self) }
  claim every booking, _ in old @waiting {
    @is_waiting(booking) or @saved.has((old self).clip_so_far(booking))
  }

  claim every clip: Clip { @has_kept(clip, old self) }
  claim @ring.stream == old @ring.stream and @ring.unpinned >= old @ring.unpinned

  if @waiting.is_empty() { return }
  excess = @ring.chunks_to_open(size) - @set_aside()
  if excess > 0 and excess > @room_for_clips() {
    while not @waiting.is_empty() {
      invariant every booking, _ in old @waiting {
        @is_waiting(booking) or @saved.has((old self).clip_so_far(booking))
      }

      _ = @save_booking(@waiting.key_at(0))
    }
  }
}

fn Store.save_finished_bookings(edit self) {
  claim @has_saved_all_it_can()
  claim every booking, _ in old @waiting { @is_waiting(booking) or @is_saved_whole(booking) }
  claim every clip: Clip { @has_kept(clip, old self) }
  claim @ring.stream == old @ring.stream and @ring.unpinned >= old @ring.unpinned

  while @finished_booking() is some(booking) {
    invariant every each, _ in old @waiting { @is_waiting(each) or @is_saved_whole(each) }

    _ = @save_booking(booking)
  }
}

fn Store.finished_booking(self) -> Booking? {
  claim match result {
    some(booking) => @waiting.has(booking) and @has_reached(booking.span.end)
    none => every booking, _ in @waiting { not @has_reached(booking.span.end) }
  }

  for booking, _ in @waiting {
    if @has_reached(booking.span.end) { return booking }
  }

  none
}

// Saves as much of a booking as is live. That needs no room, since it holds every chunk of it.
fn Store.save_booking(edit self, booking: Booking) -> Clip {
  proved require @waiting.has(booking)
  claim result == (old self).clip_so_far(booking) and @saved.has(result)
  claim every other: Booking {
    @is_waiting(other) == (other != booking and (old self).is_waiting(other))
  }

  claim every clip: Clip { @has_kept(clip, old self) }
  claim @ring.stream == old @ring.stream and @ring.unpinned >= old @ring.unpinned

  live = @live() else panic("held footage stays live")
  end = min(booking.span.end, live.end)
  places = @locate(booking.span.start, end) catch _ { panic("held footage stays live") }
  proof starts_at_held_key_frame(self, booking, places[0].header.time)
  contents = Saved.new(places)
  prove every chunk in contents.chunks { @ring.is_held(chunk) }
  clip = save_clip(edit @saved, edit @ring, booking.number, contents, end)
  prove @ring.unpinned == old @ring.unpinned
  prove not (old @saved).has(clip)
  remove_booking(edit @waiting, edit @ring, booking)
  proof pins_move_no_bytes(@ring, old @ring)
  clip
}

// The ring goes on holding what the other bookings need.
fn remove_booking(edit waiting: Map<Booking, Hold>, edit ring: Ring, booking: Booking) {
  proved require holds_just(waiting, ring)
  claim holds_just(waiting, ring) and not waiting.has(booking)
  claim every other, hold in waiting { (old waiting).get(other) == hold }
  claim every other, _ in old waiting { other == booking or waiting.has(other) }
  claim ring.unpinned >= old ring.unpinned
  claim every chunk: Int {
    ring.pins(chunk) == (old ring).pins(chunk)
      and ring.contents(chunk) == (old ring).contents(chunk)
  }

  waiting.swap_remove(booking)
  var held: Size = 0
  for _, hold in waiting { held = max(held, ring.opened - hold.first_chunk) }
  ring.hold_newest(held)
}
