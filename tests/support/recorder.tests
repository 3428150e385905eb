// A store of a real size, and a camera that fills it at 25 pictures a second.

import sideline { Clip, Header, Kind, Rejected, Settings, Store }

pub const tick = 40ms

pub data Dropped { kind: Kind, time: Duration, reason: Rejected }

pub fn too_far_ahead(kind: Kind, time: Duration, greatest: Duration) -> Dropped {
  Dropped { kind, time, reason: :too_far_ahead(greatest) }
}

pub fn waiting_frames(first: Duration, count: Size) -> List<Dropped> {
  List.filled_by(count, i => Dropped {
    kind: :frame,
    time: first + i * tick,
    reason: :needs_key_frame,
  })
}

pub data Recorder {
  store: Store,
  picture: List<u8> = List.filled(60_000, u8(1)),
  key_picture: List<u8>? = none,  // If it's left out, key frames are like the others.
  key_frame_interval: Duration,
  sound: List<u8> = List.filled(600, u8(2)),
  sound_lag: Duration = 0s,
  decode_lead: Duration = 0s,
  dropped: List<Dropped> = [],
}

// This has the settings of README.md's example.
pub fn Recorder.new(longest_jump: Duration? = 10s, chunk_count: Int = 256) -> Recorder {
  settings = Settings { chunk_count, reserve: 60s, peak_bytes_per_second: 2_000_000, longest_jump }
  Recorder.with_settings(settings)
}

pub fn Recorder.with_settings(settings: Settings) -> Recorder {
  Recorder { store: Store.new(settings), key_frame_interval: settings.key_frame_interval }
}

pub fn Recorder.offer(edit self, kind: Kind, time: Duration, duration: Duration = tick) {
  bytes = match kind {
    :key_frame => if @key_picture is some(key) { key[..] } else { @picture[..] }
    :frame => @picture[..]
    :sound => @sound[..]
  }

  decode_lead = if kind is :sound { 0s } else { @decode_lead }
  @store.record(Header { kind, time, duration, decode_lead }, bytes) catch reason {
    @dropped.push(Dropped { kind, time, reason })
  }
}

pub fn Recorder.film(edit self, from: Duration, to: Duration, has_sound: Bool = true) {
  for number in from / tick..to / tick {
    time = number * tick
    @offer(if time % @key_frame_interval == 0s { :key_frame } else { :frame }, time)
    if has_sound { @offer(:sound, time - @sound_lag) }
  }
}

pub fn Recorder.pictures_and_sounds(self, clip: Clip) -> (Int, Int) {
  var pictures = 0, sounds = 0
  sideline.each_packet(@store.slices(clip), (header, _) => {
    if header.kind is :sound { sounds += 1 } else { pictures += 1 }
  })

  (pictures, sounds)
}
