// Joins slices into whole packets for a decoder. This needs no store.

part of sideline

// Calls visit with each whole packet in a list of slices. It only copies those that are split. It
// panics, before any call, if the list starts or ends in the middle of a packet.
pub fn each_packet<E>(slices: [Slice], visit: fn(Header, [u8]) fails E) fails E {
  require slices.first()?.starts_packet else true
  require slices.last()?.ends_packet else true
  claim before give(header, bytes, _) {
    packets_in(slices).get(give.calls.size) == Packet { header, bytes }
  }

  claim if succeeds { give.calls.size == packets_in(slices).size }

  // For any unbroken run of a clip's or a replay's slices, each of those is a recorded packet.
  claim before give(header, bytes, _) {
    every recording: [Packet] {
      if is_run_from(slices, recording) { recording.has(Packet { header, bytes }) }
    }
  }

  proof run_is_recorded(slices)
  var joined = List<u8>()
  for index, slice in slices {
    invariant joined == unfinished(slices[..index])
    invariant give.calls.size == packets_in(slices[..index]).size

    proof packets_come_in_order(slices, index + 1)
    if slice.ends_packet and joined.is_empty() {
      give(slice.header, slice.bytes, visit)
      continue
    }

    joined.extend(slice.bytes)
    if slice.ends_packet {
      give(slice.header, joined, visit)
      joined.clear()
    }
  }
}

// A claim can name this function's calls, but not a closure's.
fn give<E>(header: Header, bytes: [u8], visit: fn(Header, [u8]) fails E) fails E {
  visit(header, bytes)
}
