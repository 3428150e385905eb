// Plays slices into whole packets that a test can compare.

import sideline { Header, Slice }

pub data Packet { header: Header, bytes: List<u8> }

pub fn packets_in(slices: [Slice]) -> List<Packet> {
  var packets = List<Packet>()
  sideline.each_packet(slices, (header, bytes) => packets.push(Packet { header, bytes }))
  packets
}

// These two are for packets whose bytes are text.
pub fn texts_in(slices: [Slice]) -> List<Text> {
  packets_in(slices).map(packet => packet.bytes.utf8_lossy())
}

pub fn shown(slices: [Slice]) -> Text { texts_in(slices).join(" ") }
