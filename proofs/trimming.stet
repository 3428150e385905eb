// Why choosing a clip's slices by their headers gives just the footage of a shorter span.

import ../store/footage {
  Packet, decoded_at, goes_with, is_footage, is_nearest_start, is_whole, keeps_headers,
  key_frames_in_order, marks_starts, packets_in, plays, plays_before, splits_between_packets,
  unfinished,
}
import ../store/packet { Header, Slice, Span }

// The slices of one key frame, and then those of the packets that go with it.
pub spec fn slices_from(slices: [Slice], key: Header, end: Duration) -> [Slice] {
  slices.filter(slice => slice.header == key)
    + slices.filter(slice => goes_with(slice.header, key, end))
}

pub proof fn plays_when_trimmed(
  slices: [Slice],
  recording: [Packet],
  span: Span,
  key: Header,
  end: Duration,
) {
  require plays(slices, recording, span) and end <= span.end
  require key.kind is :key_frame and any slice in slices { slice.header == key }
  claim plays(slices_from(slices, key, end), recording, Span { start: key.time, end })

  have_same_headers(slices)
  filter_keeps_packets(slices, header => header == key)
  filter_keeps_packets(slices, header => goes_with(header, key, end))
  join_keeps_packets(
    slices.filter(slice => slice.header == key),
    slices.filter(slice => goes_with(slice.header, key, end)),
  )

  is_footage_when_trimmed(packets_in(slices), recording, span, key, end)
}

// A clip has every key frame of its span, so its last one for a moment is the recording's too.
pub proof fn last_key_frame_is_nearest(
  slices: [Slice],
  recording: [Packet],
  span: Span,
  index: Int,
  moment: Duration,
) {
  require plays(slices, recording, span) and key_frames_in_order(recording)
  require 0 <= index < slices.size and slices[index].header.kind is :key_frame
  require slices[index].header.time <= moment <= span.end
  require every later in slices[index + 1..] {
    later.header.kind is not :key_frame or later.header.time > moment
  }

  claim is_nearest_start(slices[index].header.time, moment, recording)

  have_same_headers(slices)
  key = slices[index].header
  packets = packets_in(slices)
  prove pictures_in_order(packets)
  prove any packet in recording { packet.header == key }
  prove packets[0].header.time <= key.time and decoded_at(packets[0].header) <= decoded_at(key)
  slices_in_order(slices, index)
  prove every packet in recording {
    if packet.header.kind is :key_frame and key.time < packet.header.time <= moment {
      decoded_at(key) < decoded_at(packet.header) and packets.has(packet)
    }
  }
}

pub proof fn has_first_key_frame(slices: [Slice], recording: [Packet], span: Span) {
  require plays(slices, recording, span)
  claim any slice in slices {
    slice.header.kind is :key_frame and slice.header.time == span.start
  }
}

spec fn pictures_in_order(packets: [Packet]) -> Bool {
  every j in 0..packets.size {
    every i in 0..j {
      packets[i].header.kind is :sound
        or packets[j].header.kind is :sound
        or decoded_at(packets[i].header) < decoded_at(packets[j].header)
    }
  }
}

spec fn in_playing_order(packets: [Packet]) -> Bool {
  every j in 0..packets.size {
    every i in 0..j { plays_before(packets[i].header, packets[j].header) }
  }
}

proof fn slices_in_order(slices: [Slice], index: Int) {
  require is_whole(slices) and pictures_in_order(packets_in(slices))
  require 0 <= index < slices.size and slices[index].header.kind is not :sound
  claim every i in 0..index {
    slices[i].header.kind is :sound
      or decoded_at(slices[i].header) <= decoded_at(slices[index].header)
  } by {
    has_header_of_its_packet(slices, i)
    has_header_of_its_packet(slices, index)
    footage.packets_come_in_order(slices[..index], i)
  }
}

proof fn has_header_of_its_packet(slices: [Slice], index: Int) {
  require is_whole(slices) and 0 <= index < slices.size
  claim packets_in(slices).get(packets_in(slices[..index]).size)?.header == slices[index].header
  decreases slices.size - index

  if not slices[index].ends_packet { has_header_of_its_packet(slices, index + 1) }
}

proof fn have_same_headers(slices: [Slice]) {
  require is_whole(slices)
  claim every i, slice in slices {
    any packet in packets_in(slices) { packet.header == slice.header }
  } by {
    has_header_of_its_packet(slices, i)
  }

  claim every packet in packets_in(slices) {
    any slice in slices { slice.header == packet.header }
  }
}

// All of a packet's slices have its header, so they're kept or dropped together.
proof fn filter_keeps_packets(slices: [Slice], keeps: fn(Header) -> Bool) {
  require keeps_headers(slices) and marks_starts(slices)

  spec kept = slices.filter(slice => keeps(slice.header))

  claim if slices.last() is some(last) and keeps(last.header) {
    kept.last() == last and unfinished(kept) == unfinished(slices)
  } else {
    kept.last()?.ends_packet else true
  }

  claim keeps_headers(kept) and marks_starts(kept)
  claim packets_in(kept) == packets_in(slices).filter(packet => keeps(packet.header))

  if slices.size > 0 { filter_keeps_packets(slices[..slices.size - 1], keeps) }
}

proof fn join_keeps_packets(first: [Slice], second: [Slice]) {
  require is_whole(first) and is_whole(second)
  claim is_whole(first + second)
  claim packets_in(first + second) == packets_in(first) + packets_in(second)

  splits_between_packets(first + second, first.size, first.size + second.size)
}

proof fn is_footage_when_trimmed(
  packets: [Packet],
  recording: [Packet],
  span: Span,
  key: Header,
  end: Duration,
) {
  require is_footage(packets, recording, span) and end <= span.end
  require key.kind is :key_frame and any packet in packets { packet.header == key }

  spec keys = packets.filter(packet => packet.header == key)
  spec rest = packets.filter(packet => goes_with(packet.header, key, end))

  claim is_footage(keys + rest, recording, Span { start: key.time, end })

  prove pictures_in_order(packets)
  prove keys.size == 1 and keys[0].header == key
  filter_keeps_order(packets[1..], key, end)  // Leaving packets out doesn't reorder the rest.
}

proof fn filter_keeps_order(packets: [Packet], key: Header, end: Duration) {
  require in_playing_order(packets)
  claim in_playing_order(packets.filter(packet => goes_with(packet.header, key, end)))
}
