// How large a store is, and what it can expect of the camera.

pub data Settings {
  // The footage takes chunk_count * chunk_size bytes. A clip pins whole chunks, so a chunk should
  // hold no more than a second or two. A packet may be larger than a chunk.
  chunk_count: Int,
  chunk_size: Int = 1 << 20,

  // The live history that clips may not take away.
  reserve: Duration,

  // The most that's recorded, pictures and sound together, while the pictures go forward a second.
  peak_bytes_per_second: Int,

  // The longest time from one key frame to the next.
  key_frame_interval: Duration = 2s,

  // When a sound is recorded, it starts less than this far behind the pictures, and ends less than
  // this far ahead. A picture's decode_lead is less than this too.
  max_lag: Duration = 1s,

  // A packet is too far ahead if its time is more than this after every packet that was accepted,
  // and after the one that was offered just before it. No sound may last longer than this either.
  // It has to be at least 2 * max_lag + 1s. If it's left out, any jump is a pause.
  longest_jump: Duration? = none,
}

pub type BadSettings =
  | not_positive(Text)  // This has the setting's name.
  | negative_reserve
  | too_much_memory
  | too_few_chunks(Int)       // This has the number that the reserve needs.
  | jump_too_short(Duration)  // This has the shortest that's allowed.

BadSettings is Shown {
  fn text(self) -> Text {
    match self {
      :not_positive(name) => "{name} has to be more than zero"
      :negative_reserve => "reserve can't be negative"
      :too_much_memory => "the store or its reserve is more bytes than can be addressed"
      :too_few_chunks(needed) => "chunk_count has to be at least {needed}, to hold the reserve"
      :jump_too_short(shortest) =>
        "longest_jump has to be at least {shortest}, to allow for max_lag"
    }
  }
}

// Checks the settings, and returns how many chunks have to stay unpinned to hold the reserve. The
// rest of chunk_count is the room for clips.
pub fn Settings.reserved_chunks(self) -> Size fails BadSettings {
  claim if succeeds { holds_reserve(result, self) and result >= 1 }
  claim if succeeds { has_safe_jump(self) }

  if @chunk_count <= 0 { fail :not_positive("chunk_count") }
  if @chunk_size <= 0 { fail :not_positive("chunk_size") }
  if @reserve < 0s { fail :negative_reserve }
  if @peak_bytes_per_second <= 0 { fail :not_positive("peak_bytes_per_second") }
  if @key_frame_interval <= 0s { fail :not_positive("key_frame_interval") }
  if @max_lag <= 0s { fail :not_positive("max_lag") }
  if @longest_jump is some(jump) and jump <= 0s { fail :not_positive("longest_jump") }
  if @chunk_count > Size.max_items() / @chunk_size { fail :too_much_memory }

  seconds = reserve_window(self).whole_seconds
  if seconds > Size.max_items() / @peak_bytes_per_second { fail :too_much_memory }
  needed = chunks_to_hold(seconds * @peak_bytes_per_second, @chunk_size)
  if needed > @chunk_count { fail :too_few_chunks(needed) }

  // One good packet can be max_lag behind a picture, and the next max_lag ahead of one that's a
  // second later. If that were a jump, every key frame after a lost picture could be rejected.
  shortest_micros = @max_lag.micros() * 2 + 1_000_000
  if @longest_jump is some(jump) and jump.micros() < shortest_micros {
    fail :jump_too_short(shortest_micros * 1us)
  }

  needed
}

// Rates are by the second, so room is worked out from the length rounded up to whole seconds.
pub data Window { length: Duration, whole_seconds: Int }

// How much of the recording has to be kept for the reserve to be playable. History can't start
// until a key frame, whose sound may have come early, and it ends where sound may still be coming.
pub fn reserve_window(settings: Settings) -> Window {
  // A sum of Durations would stop at the end of their range, and reserve too little.
  micros =
    settings.reserve.micros() + settings.key_frame_interval.micros() + settings.max_lag.micros() * 2
  Window { length: micros * 1us, whole_seconds: micros.ceil_div(1_000_000) }
}

// The extra chunk is the newest, which may have only just been started.
pub fn chunks_to_hold(bytes: Size, chunk_size: Int) -> Size {
  require chunk_size >= 1

  bytes.ceil_div(chunk_size) + 1
}

// The most chunks that can be opened before live history reaches an end, if the last picture was
// decoded at now. The extra second is for the picture that takes it there, which may be a large
// one. It stops at more than any store can spare.
pub fn allowance(settings: Settings, now: Duration, end: Duration) -> Size {
  claim if settings.chunk_size >= 1 and result < Size.max_items() {
    result * settings.chunk_size
      >= seconds_to_wait(settings, now, end) * settings.peak_bytes_per_second
  }

  seconds = (end.micros() + settings.max_lag.micros() - now.micros()).ceil_div(1_000_000) + 1
  chunks = seconds.mul_div(settings.peak_bytes_per_second, settings.chunk_size, :ceiling)
  min(chunks else Size.max_items(), Size.max_items())
}

// All but one of the chunks hold the reserve's window, at the peak rate.
pub spec fn holds_reserve(chunks: Int, settings: Settings) -> Bool {
  settings.reserve >= 0s
    and settings.key_frame_interval > 0s
    and settings.max_lag > 0s
    and (chunks - 1) * settings.chunk_size
      >= window_seconds(settings) * settings.peak_bytes_per_second
}

pub spec fn has_safe_jump(settings: Settings) -> Bool {
  jump = settings.longest_jump else return true
  jump.micros() >= 2 * settings.max_lag.micros() + 1_000_000
}

pub spec fn window_seconds(settings: Settings) -> Int {
  Settings { reserve, key_frame_interval, max_lag, .. } = settings
  (reserve.micros() + key_frame_interval.micros() + 2 * max_lag.micros()).ceil_div(1_000_000)
}

pub spec fn seconds_to_wait(settings: Settings, now: Duration, end: Duration) -> Int {
  (end.micros() + settings.max_lag.micros() - now.micros()).ceil_div(1_000_000) + 1
}
