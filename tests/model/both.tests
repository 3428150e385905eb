// Makes each call on both the store and the model, and compares their answers.

import sideline { Booking, NoRoom, NotSaved, NotWaiting, Span, Store, Unavailable }
import ../support/packets { Packet, packets_in }
import ./model { Kept, Model }
import ./room { room_for_clips }

pub fn record_in_both(edit store: Store, edit model: Model, packet: Packet) {
  store.record(packet.header, packet.bytes)
  expect model.record(packet) is :accepted
}

pub fn mark_in_both(edit store: Store, edit model: Model, from: Duration, to: Duration) {
  span = model.span_for(from, to) else {
    expect store.mark(from, to) fails Unavailable(_)
    return
  }

  recorded = model.footage(span.start, span.end)
  expect packets_in(store.replay(from, to)) == recorded.map(each => each.packet)

  needed = Set.of(recorded.flat_map(each => each.chunks)).difference(model.pinned()).size
  room = room_for_clips(model)
  if needed > room {
    expect store.mark(from, to) fails NoRoom(refusal) and refusal == NoRoom { needed, room }
    expect store.room_for_clips() == room
    return
  }

  clip = store.mark(from, to)
  model.last_number += 1
  expect clip.number == model.last_number and clip.span == span
  model.kept.push(Kept { number: clip.number, span, recorded })
}

pub fn release_in_both(edit store: Store, edit model: Model, index: Size) {
  store.release(store.clips()[index])
  model.kept.remove(index)
}

// The model takes the new clip from the whole recording, and not from the old clip.
pub fn trim_in_both(
  edit store: Store,
  edit model: Model,
  index: Size,
  from: Duration,
  to: Duration,
) {
  whole = store.clips()[index]
  if to < from {
    expect store.trim(whole, from, to) fails :backwards
    return
  }

  if not [from, to].all(time => whole.span.start <= time <= whole.span.end) {
    expect store.trim(whole, from, to) fails :outside_clip(span) and span == whole.span
    return
  }

  start = model.key_frames().last_where(time => time <= from) else panic("a clip has a key frame")
  pinned = model.pinned()
  model.kept.remove(index)
  model.last_number += 1
  model.kept.push(Kept {
    number: model.last_number,
    span: Span { start, end: to },
    recorded: model.footage(start, to),
  })

  expect pinned.has_all(model.pinned())
  clip = store.trim(whole, from, to)
  expect store.clips().last() == clip
  expect store.trim(whole, from, to) fails NotSaved(_)
}

pub fn book_in_both(edit store: Store, edit model: Model, from: Duration, to: Duration) {
  span = model.span_for(from, min(from, to)) else {
    expect store.book(from, to) fails Unavailable(_)
    return
  }

  (waiting, needed) = model.quote(Span { ..span, end: to })
  room = room_for_clips(model)
  if needed > room {
    expect store.book(from, to) fails NoRoom(refusal) and refusal == NoRoom { needed, room }
    return
  }

  booking = store.book(from, to)
  expect booking.number == waiting.number and booking.span == waiting.span
  model.last_number += 1
  model.bookings.push(booking)
  model.waiting.push(waiting)
  if model.has_reached(to) {
    model.save_booking(model.waiting.size - 1, is_cut_short: false)
  }
}

pub fn stop_or_cancel_in_both(
  edit store: Store,
  edit model: Model,
  booking: Booking,
  is_stop: Bool,
) {
  index = model.waiting.find_where(waiting => waiting.number == booking.number) else {
    expect store.stop(booking) fails NotWaiting(_)
    expect store.cancel(booking) fails NotWaiting(_)
    return
  }

  if is_stop {
    clip = store.stop(booking)
    expect store.status(booking) == :cut_short(clip)
    model.save_booking(index, is_cut_short: true)
  } else {
    store.cancel(booking)
    model.waiting.remove(index)
  }
}

pub fn expect_clips(store: Store, model: Model) {
  clips = store.clips()
  expect clips.map(clip => (clip.number, clip.span))
    == model.kept.map(kept => (kept.number, kept.span))
  for position, clip in clips {
    slices = store.slices(clip)
    expect packets_in(slices) == model.kept[position].recorded.map(each => each.packet)
    for index in -1..=slices.size { expect store.slice(clip, index) == slices.get(index) }
  }
}

pub fn expect_bookings(store: Store, model: Model) {
  expect store.bookings().map(booking => (booking.number, booking.span))
    == model.waiting.map(waiting => (waiting.number, waiting.span))
  for booking in model.bookings {
    status = store.status(booking)
    if model.kept.find_where(kept => kept.number == booking.number) is some(index) {
      clip = store.clips()[index]
      expect status == if model.kept[index].is_cut_short { :cut_short(clip) } else { :saved(clip) }
    } else if model.waiting.any(waiting => waiting.number == booking.number) {
      expect status is :waiting and store.replay(booking.span.start, booking.span.start) succeeds
    } else {
      expect status is :gone
    }
  }
}
