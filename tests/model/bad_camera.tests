// A camera that misbehaves: it bursts, pauses, drops out and repeats itself.

import random
import sideline { Header, Kind }
import ../support/packets { Packet }
import ./model { Model }

pub fn next_packet(edit rng: random.Rng, model: Model) -> Packet {
  if rng.below(10) == 0 and model.last_picture() is some(last) {
    return repeat_or_near_miss(edit rng, last.packet)
  }

  kind = [Kind.key_frame, :key_frame, :frame, :frame, :frame, :sound, :sound, :sound][rng.below(8)]
  now = model.pictures_end() else 0s
  previous = if kind == :sound { max(model.last_sound()?.time else 0s, now - 5s) } else { now }
  step = [0, 1, 1, 1, 1, 1, 1, 1, 1, 2, 2, 6][rng.below(12)] * 1s
  decode_lead = if kind == :sound { 0s } else { [0s, 0s, 0s, 1s, 2s][rng.below(5)] }
  duration = (1 + rng.below(3)) * 1s
  size = 1 + rng.below(if rng.below(25) == 0 { 60 } else { 4 })
  Packet {
    header: Header { kind, time: previous + step + decode_lead, duration, decode_lead },
    bytes: List.filled_by(size, _ => u8(rng.below(256))),
  }
}

fn repeat_or_near_miss(edit rng: random.Rng, take packet: Packet) -> Packet {
  match rng.below(10) {
    0 => packet.bytes[rng.below(packet.bytes.size)] ^= 1
    1 => packet.bytes.push(0)
    2 => packet.bytes.truncate(max(1, packet.bytes.size - 1))
    3 => packet.header.duration += 1us
    else => {}
  }

  packet
}
