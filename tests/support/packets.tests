// Whole packets, which a test can offer to a store, and compare with what it plays.

import sideline { Header, Slice, Store }

pub data Packet { header: Header, bytes: List<u8> }

pub fn decoded(header: Header) -> Duration { header.time - header.decode_lead }

pub type Outcome = accepted | too_far_ahead(Duration) | otherwise_rejected

pub fn offer(edit store: Store, packet: Packet) -> Outcome {
  store.record(packet.header, packet.bytes) catch reason {
    :too_far_ahead(greatest) = reason else return :otherwise_rejected
    return :too_far_ahead(greatest)
  }

  :accepted
}

pub fn packets_in(slices: [Slice]) -> List<Packet> {
  var packets = List<Packet>()
  sideline.each_packet(slices, (header, bytes) => packets.push(Packet { header, bytes }))
  packets
}

// These two are for packets whose bytes are text.
pub fn texts_in(slices: [Slice]) -> List<Text> {
  packets_in(slices).map(packet => packet.bytes.utf8_lossy())
}

pub fn shown(slices: [Slice]) -> Text { texts_in(slices).join(" ") }
