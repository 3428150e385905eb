// The model's sums for a camera that repeats itself.

import sideline { Header, Settings }
import ../support/packets { Packet, decoded }

// What's sent from one key frame up to the next. Need is set when that one comes, if it could
// repeat.
pub data Cycle {
  packets: List<Packet>,
  position: Int,
  is_interrupted: Bool = false,
  need: Int? = none,
}

pub fn add_to_cycle(edit cycles: List<Cycle>, packet: Packet, position: Int, settings: Settings) {
  if edit cycles.last() is some(cycle) {
    key = cycle.packets[0].header
    if packet.header.kind != :key_frame {
      cycle.packets.push(packet)
    } else if packet.header.decode_lead == key.decode_lead {
      cycle.need = need_if_repeated(cycle.packets, packet.header.time - key.time, settings)
    }
  }

  if packet.header.kind == :key_frame { cycles.push(Cycle { packets: [packet], position }) }
}

// Plays a cycle over and over, and counts the bytes for as long as the reserve may need its key
// frame.
fn need_if_repeated(packets: [Packet], period: Duration, settings: Settings) -> Int {
  key_time = packets[0].header.time
  until = key_time + period + settings.reserve + settings.max_lag
  var shift = 0s, need = 0
  while packets.any(each => each.header.time + each.header.duration + shift > key_time) {
    shift -= period
  }

  loop {
    for packet in packets {
      Header { kind, time, duration, .. } = packet.header
      if kind != :sound and decoded(packet.header) + shift >= until { return need }
      is_its_sound = kind == :sound and time + duration + shift > key_time
      if need > 0 or shift >= 0s or is_its_sound { need += packet.bytes.size }
    }

    shift += period
  }
}

pub fn is_steady(cycles: [Cycle]) -> Bool {
  [first, second, ..] = cycles else return false
  period = second.packets[0].header.time - first.packets[0].header.time
  for number, cycle in cycles {
    if number < cycles.size - 1 and cycle.packets.size != first.packets.size { return false }
    for index, packet in cycle.packets {
      Packet { header, bytes } = first.packets.get(index) else return false
      expected = Header { ..header, time: header.time + period * number }
      if packet.header != expected or packet.bytes.size != bytes.size { return false }
    }
  }

  true
}

// The least that a cycle needs, from the last one that was measured before a position.
pub fn least_cycle_need(cycles: [Cycle], since: Int) -> Int {
  var needs = List<Int>()
  for index in 1..cycles.size - 1 {
    if cycles[index].need is some(need) and not cycles[index].is_interrupted {
      if cycles[index + 1].position < since { needs.clear() }
      needs.push(need)
    }
  }

  needs.min() else cycles[0].need else 0
}
