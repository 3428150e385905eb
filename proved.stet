// Laws about several calls, stated with only what a caller can see. Callers can't import this file.

import ./sideline { Booking, Clip, Header, Store }

pub type Change =
  | record(Header, List<u8>)
  | mark(Duration, Duration)
  | release(Clip)
  | trim(Clip, Duration, Duration)
  | book(Duration, Duration)
  | stop(Booking)
  | cancel(Booking)

// Whatever else is done, a clip that isn't released or trimmed plays just as it did.
pub fn change_around(edit store: Store, kept: Clip, changes: [Change]) {
  claim every index: Int {
    if (old store).slice(kept, index) returns some(before) {
      store.slice(kept, index) is some(after)
        and after.header == before.header
        and after.bytes == before.bytes
        and after.starts_packet == before.starts_packet
        and after.ends_packet == before.ends_packet
    }
  }

  for change in changes {
    invariant store.has_kept(kept, old store)

    match change {
      :record(header, bytes) => store.record(header, bytes) catch _ {}
      :mark(from, to) => _ = store.mark(from, to) catch _ { continue }
      :release(clip) => if clip != kept {
        store.release(clip) catch _ {}
      }
      :trim(clip, from, to) => if clip != kept {
        _ = store.trim(clip, from, to) catch _ { continue }
      }
      :book(from, to) => _ = store.book(from, to) catch _ { continue }
      :stop(booking) => _ = store.stop(booking) catch _ { continue }
      :cancel(booking) => store.cancel(booking) catch _ {}
    }
  }
}

// Whatever else is done, a booking that's left alone is saved whole once its end is live, if the
// camera keeps to its peak rate. Until then it waits.
pub fn wait_for(edit store: Store, kept: Booking, changes: [Change]) {
  proved require store.is_waiting(kept) and store.has_saved_all_it_can()
  claim if store.camera_has_kept_to_peak() {
    match store.status(kept) {
      :waiting => not store.is_live(kept.span.start, kept.span.end)
      :saved(clip) => clip.span == kept.span
      :cut_short(_) | :gone => false
    }
  }

  for change in changes {
    invariant store.has_saved_all_it_can()
    invariant if store.camera_has_kept_to_peak() {
      store.is_waiting(kept) or store.is_saved_whole(kept)
    }

    match change {
      :record(header, bytes) => store.record(header, bytes) catch _ {}
      :mark(from, to) => _ = store.mark(from, to) catch _ { continue }
      :release(clip) => if clip.number != kept.number {
        store.release(clip) catch _ {}
      }
      :trim(clip, from, to) => if clip.number != kept.number {
        _ = store.trim(clip, from, to) catch _ { continue }
      }
      :book(from, to) => _ = store.book(from, to) catch _ { continue }
      :stop(booking) => if booking != kept {
        _ = store.stop(booking) catch _ { continue }
      }
      :cancel(booking) => if booking != kept {
        store.cancel(booking) catch _ {}
      }
    }
  }
}
