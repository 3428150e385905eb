// Clips that are booked before they end. While a booking waits, the ring holds its chunks, and room
// is set aside for those that are still to come.

part of sideline

// Refers to a booking in the store that took it. Its span is from its key frame to the end that was
// asked for, and its clip will have the same number.
pub type Booking { pub readonly number: Int, pub readonly span: Span }

Booking is Equal

pub type BookingStatus =
  | waiting
  | saved(Clip)
  | cut_short(Clip)  // It's saved, but its clip ends earlier than was booked.
  | gone             // It was cancelled, or its clip was released.

// The booking has already been saved or cancelled.
pub data NotWaiting { number: Int }

NotWaiting is Shown {
  fn text(self) -> Text { "booking {@number} isn't waiting" }
}

// What a waiting booking has of the ring, by the numbers that chunks get as they're opened. So its
// allowance goes down as recording goes on, without being changed.
type Hold { first_chunk: Int, allowance_end: Int }

// Books a clip whose end may not be live yet. It's saved by the call of record that brings live
// history to that end, or at once if it's there already. A refusal changes nothing.
pub fn Store.book(edit self, from: Duration, to: Duration) -> Booking fails Unavailable | NoRoom {
  if to < from { fail :backwards }
  key = @key_frame_for(from, from)
  if @has_reached(to) {
    clip = @mark(from, to)
    return Booking { number: clip.number, span: clip.span }
  }

  last_picture = @timeline.last_picture else panic("live history has a picture")
  allowance = config.allowance(@settings, last_picture.decode_time(), to)
  first_chunk = @timeline.first_position_for(key) / @ring.chunk_size
  held = max(@ring.held, @ring.opened - first_chunk)
  needed = @ring.unpinned_among_newest(held) + max(0, allowance - @set_aside())
  room = @room_for_clips()
  if needed > room { fail NoRoom { needed, room } }

  @ring.hold_newest(held)
  @last_number += 1
  booking = Booking { number: @last_number, span: Span { start: key.header.time, end: to } }
  @waiting[booking] = Hold { first_chunk, allowance_end: @ring.opened + allowance }
  booking
}

// Saves a waiting booking up to where live history ends, as cut short.
pub fn Store.stop(edit self, booking: Booking) -> Clip fails NotWaiting {
  if not @waiting.has(booking) { fail NotWaiting { number: booking.number } }
  @save_booking(booking)
}

// Gives back a waiting booking's room, and saves nothing.
pub fn Store.cancel(edit self, booking: Booking) fails NotWaiting {
  if not @waiting.has(booking) { fail NotWaiting { number: booking.number } }
  remove_booking(edit @waiting, edit @ring, booking)
}

// The waiting bookings, in order of number.
pub fn Store.bookings(self) -> List<Booking> {
  @waiting.keys().sorted_by(booking => booking.number)
}

// Says what has become of a booking.
pub fn Store.status(self, booking: Booking) -> BookingStatus {
  if @waiting.has(booking) { return :waiting }
  for clip, _ in @saved {
    if clip.number == booking.number {
      return if clip.span == booking.span { :saved(clip) } else { :cut_short(clip) }
    }
  }

  :gone
}

// Waiting bookings share their future, so this is the largest allowance that's left.
fn Store.set_aside(self) -> Size {
  var largest: Size = 0
  for _, hold in @waiting { largest = max(largest, hold.allowance_end - @ring.opened) }
  largest
}

fn Store.has_reached(self, moment: Duration) -> Bool {
  @live() is some(live) and moment <= live.end
}

// Cuts every booking short, if holding a packet of this size would cut into the reserve.
fn Store.make_way_for(edit self, size: Size) {
  if @waiting.is_empty() { return }
  excess = @ring.chunks_to_open(size) - @set_aside()
  if excess > 0 and excess > @room_for_clips() {
    while not @waiting.is_empty() { _ = @save_booking(@waiting.key_at(0)) }
  }
}

fn Store.save_finished_bookings(edit self) {
  while @finished_booking() is some(booking) { _ = @save_booking(booking) }
}

fn Store.finished_booking(self) -> Booking? {
  for booking, _ in @waiting {
    if @has_reached(booking.span.end) { return booking }
  }

  none
}

// Saves as much of a booking as is live. That needs no room, since it holds every chunk of it.
fn Store.save_booking(edit self, booking: Booking) -> Clip {
  live = @live() else panic("held footage stays live")
  span = Span { ..booking.span, end: min(booking.span.end, live.end) }
  places = @locate(span.start, span.end) catch _ { panic("held footage stays live") }
  chunks = chunks_of(places)
  @ring.pin_all(chunks)
  clip = Clip { number: booking.number, span }
  @saved[clip] = Saved { places, chunks }
  remove_booking(edit @waiting, edit @ring, booking)
  clip
}

// The ring goes on holding what the other bookings need.
fn remove_booking(edit waiting: Map<Booking, Hold>, edit ring: Ring, booking: Booking) {
  waiting.swap_remove(booking)
  var held: Size = 0
  for _, hold in waiting { held = max(held, ring.opened - hold.first_chunk) }
  ring.hold_newest(held)
}
