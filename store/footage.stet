// What a clip or a replay has to contain. Only claims use these terms, and they call none of the
// store's code, so that one slip can't change both.

import ./packet { Header }

pub spec data Packet { header: Header, bytes: [u8] }

pub spec fn decoded_at(header: Header) -> Duration { header.time - header.decode_lead }

pub spec fn ends_at(header: Header) -> Duration { header.time + header.duration }

// Whether a packet goes with a key frame, in footage that runs to a given end. A sound does if it
// overlaps that span. A picture does if it's decoded after the key frame and by the end, unless
// it's shown before the key frame.
pub spec fn goes_with(header: Header, key: Header, end: Duration) -> Bool {
  if header.kind is :sound { return key.time < ends_at(header) and header.time <= end }
  decoded_at(key) < decoded_at(header) <= end and key.time <= header.time
}

// Packets are played in the order of decoding, with a picture ahead of a sound at the same time.
pub spec fn plays_before(first: Header, second: Header) -> Bool {
  decoded_at(first) < decoded_at(second)
    or (decoded_at(first) == decoded_at(second)
      and first.kind is not :sound
      and second.kind is :sound)
}
