// Laws about several calls, stated with only what a caller can see. Callers can't import this file.

import ./sideline { Clip, Header, Store }

pub type Change = record(Header, List<u8>) | mark(Duration, Duration) | release(Clip)

// Whatever is recorded, marked or released, a clip that isn't released plays just as it did.
pub fn change_around(edit store: Store, kept: Clip, changes: [Change]) {
  claim every index: Int {
    if (old store).slice(kept, index) returns some(before) {
      store.slice(kept, index) is some(after)
        and after.header == before.header
        and after.bytes == before.bytes
        and after.starts_packet == before.starts_packet
        and after.ends_packet == before.ends_packet
    }
  }

  for change in changes {
    invariant store.has_kept(kept, old store)

    match change {
      :record(header, bytes) => store.record(header, bytes) catch _ {}
      :mark(from, to) => _ = store.mark(from, to) catch _ { continue }
      :release(clip) => if clip != kept {
        store.release(clip) catch _ {}
      }
    }
  }
}
