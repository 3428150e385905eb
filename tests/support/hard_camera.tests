// A camera at the limits of its settings, for a store of a few hundred bytes.

import random
import sideline { Header }
import ./packets { Packet, decoded }

pub const tick = 250ms

// This camera is as hard on the reserve as it can be, with less than a second of lag. It sends 24
// bytes in every second, unevenly, and its sound runs early, runs late or stops. If it has pauses,
// the recording's clock runs on through them.
pub type HardCamera {
  sizes: [Int; 4],
  leads: List<Duration>,
  key_frame_steps: List<Duration>,
  next_pause: Int?,
  paused: Duration = 0s,
  next_key: Header = Header { kind: :key_frame, time: 0s, duration: tick },
  next_sound: Int = 0,
  sound_offset: Int = 0,
}

pub data Trial {
  has_b_frames: Bool,
  has_pauses: Bool,
  promised_rate: Int = 24,
  key_frame_seconds: Int = 2,  // The settings always promise 2.
}

pub fn HardCamera.new(edit rng: random.Rng, trial: Trial) -> HardCamera {
  HardCamera {
    sizes: [[6, 6, 6, 6], [18, 2, 2, 2], [2, 2, 2, 18]][rng.below(3)],
    leads: if trial.has_b_frames { [0s, 250ms, 750ms, 999ms] } else { [0s] },
    key_frame_steps: if trial.key_frame_seconds == 2 {
      [2s, 2s, 2s, 750ms]
    } else {
      [trial.key_frame_seconds * 1s]
    },
    next_pause: if trial.has_pauses { 5 + rng.below(40) } else { none },
  }
}

fn HardCamera.picture(edit self, edit rng: random.Rng, now: Duration) -> Header {
  decode_lead = @leads[rng.below(@leads.size)]
  key = @next_key
  if now < decoded(key) {
    return Header { kind: :frame, time: now + decode_lead, duration: tick, decode_lead }
  }

  latest = key.time + @key_frame_steps[rng.below(@key_frame_steps.size)]
  time = max(now + tick, (latest - decode_lead).round_down(tick)) + decode_lead
  @next_key = Header { ..key, time, decode_lead }
  key
}

// Returns the packets of one tick.
pub fn HardCamera.film(edit self, edit rng: random.Rng, now: Int) -> List<Packet> {
  if @next_pause == now {
    @paused += [1s, 2.5s, 10m][rng.below(3)]
    @next_pause = now + 30 + rng.below(10)
  }

  var packets = @packets(edit rng, now)
  for edit packet in packets { packet.header.time += @paused }
  packets
}

fn HardCamera.packets(edit self, edit rng: random.Rng, now: Int) -> List<Packet> {
  picture = @picture(edit rng, now * tick)
  size = @sizes[now % 4]
  if rng.below(6) == 0 { @sound_offset = [-3, 0, 2, -999][rng.below(4)] }
  if now + @sound_offset < @next_sound {
    return [Packet { header: picture, bytes: List.filled(size, u8(1)) }]
  }

  @next_sound = now + @sound_offset + 1
  sound = Header { kind: :sound, time: (now + @sound_offset) * tick, duration: 490ms }
  [
    Packet { header: picture, bytes: List.filled(size - 1, u8(1)) },
    Packet { header: sound, bytes: [1] },
  ]
}
