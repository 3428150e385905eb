// What a clip or a replay has to contain. Only claims use these terms, and they call none of the
// store's code, so that one slip can't change both.

import ./packet { Header, Slice, Span }

pub spec data Packet { header: Header, bytes: [u8] }

pub spec fn decoded_at(header: Header) -> Duration { header.time - header.decode_lead }

pub spec fn ends_at(header: Header) -> Duration { header.time + header.duration }

// Whether a packet goes with a key frame, in footage that runs to a given end. A sound does if it
// overlaps that span. A picture does if it's decoded after the key frame and by the end, unless
// it's shown before the key frame.
pub spec fn goes_with(header: Header, key: Header, end: Duration) -> Bool {
  if header.kind is :sound { return key.time < ends_at(header) and header.time <= end }
  decoded_at(key) < decoded_at(header) <= end and key.time <= header.time
}

// Packets are played in the order of decoding, with a picture ahead of a sound at the same time.
pub spec fn plays_before(first: Header, second: Header) -> Bool {
  decoded_at(first) < decoded_at(second)
    or (decoded_at(first) == decoded_at(second)
      and first.kind is not :sound
      and second.kind is :sound)
}

// The packets are the recording's key frame at the start of the span, and then each recorded packet
// that goes with it, once and in order, and nothing else.
pub spec fn is_footage(packets: [Packet], recording: [Packet], span: Span) -> Bool {
  key = packets.first() else return false
  key.header.kind is :key_frame
    and key.header.time == span.start
    and (every packet in packets { recording.has(packet) })
    and (every packet in packets[1..] { goes_with(packet.header, key.header, span.end) })
    and (every packet in recording {
      if goes_with(packet.header, key.header, span.end) { packets.has(packet) }
    })
    and every j in 1..packets.size {
      every i in 1..j { plays_before(packets[i].header, packets[j].header) }
    }
}

// The start is at or before the moment, and no key frame that was recorded is any nearer.
pub spec fn is_nearest_start(start: Duration, moment: Duration, recording: [Packet]) -> Bool {
  start <= moment and every packet in recording {
    if packet.header.kind is :key_frame { not start < packet.header.time <= moment }
  }
}

// Key frames are decoded by the time that they're shown, and in the same order.
pub spec fn key_frames_in_order(recording: [Packet]) -> Bool {
  every key in recording {
    if key.header.kind is :key_frame {
      decoded_at(key.header) <= key.header.time and every later in recording {
        if later.header.kind is :key_frame and key.header.time < later.header.time {
          decoded_at(key.header) < decoded_at(later.header)
        }
      }
    }
  }
}

// Joined into packets, the slices are the recording's footage of the span.
pub spec fn plays(slices: [Slice], recording: [Packet], span: Span) -> Bool {
  opaque

  is_whole(slices) and is_footage(packets_in(slices), recording, span)
}

// The run is an unbroken part of the slices for some of the recording's footage.
pub spec fn is_run_from(run: [Slice], recording: [Packet]) -> Bool {
  any all: [Slice], span: Span, from: Size, to: Size {
    plays(all, recording, span) and from <= to <= all.size and run == all[from..to]
  }
}

pub spec fn packets_in(slices: [Slice]) -> [Packet] {
  last = slices.last() else return []
  earlier = slices[..slices.size - 1]
  if not last.ends_packet { return packets_in(earlier) }
  packets_in(earlier) + [Packet { header: last.header, bytes: unfinished(earlier) + last.bytes }]
}

// The bytes since the last slice that ended a packet.
pub spec fn unfinished(slices: [Slice]) -> [u8] {
  last = slices.last() else return []
  if last.ends_packet { [] } else { unfinished(slices[..slices.size - 1]) + last.bytes }
}

// No packet is left unfinished, and all of a packet's slices have its header and say where it
// starts.
pub spec fn is_whole(slices: [Slice]) -> Bool {
  (slices.last()?.ends_packet else true) and keeps_headers(slices) and marks_starts(slices)
}

pub spec fn keeps_headers(slices: [Slice]) -> Bool {
  every i in 1..slices.size {
    slices[i - 1].ends_packet or slices[i - 1].header == slices[i].header
  }
}

pub spec fn marks_starts(slices: [Slice]) -> Bool {
  every i, slice in slices { slice.starts_packet == (i == 0 or slices[i - 1].ends_packet) }
}

// Footage stays complete when a packet is recorded that's decoded after its end.
pub proof fn still_plays(slices: [Slice], recording: [Packet], span: Span, next: Packet) {
  require plays(slices, recording, span)
  require next.header.time > span.end and decoded_at(next.header) > span.end
  claim plays(slices, recording + [next], span)
}

pub proof fn packets_come_in_order(slices: [Slice], count: Int) {
  require 0 <= count <= slices.size
  claim packets_in(slices[..count]).is_prefix_of(packets_in(slices))

  if count < slices.size { packets_come_in_order(slices[..slices.size - 1], count) }
}

// A run has only recorded packets, if it starts where one of them does.
pub proof fn run_is_recorded(run: [Slice]) {
  require run.first()?.starts_packet else true
  claim every recording: [Packet] {
    if is_run_from(run, recording) {
      every packet in packets_in(run) { recording.has(packet) }
    }
  }

  prove every all: [Slice], from: Size, to: Size {
    if is_whole(all) and from < to <= all.size and run == all[from..to] {
      every packet in packets_in(run) { packets_in(all).has(packet) }
    }
  } by {
    splits_between_packets(all, from, to)
    packets_come_in_order(all, to)
  }
}

pub proof fn splits_between_packets(all: [Slice], from: Int, to: Int) {
  require 0 <= from <= to <= all.size and (from == 0 or all[from - 1].ends_packet)
  claim unfinished(all[..to]) == unfinished(all[from..to])
  claim packets_in(all[..to]) == packets_in(all[..from]) + packets_in(all[from..to])

  if from < to { splits_between_packets(all, from, to - 1) }
}
