// How large a store is, and what it can expect of the camera.

pub data Settings {
  // The footage takes chunk_count * chunk_size bytes. A clip pins whole chunks, so a chunk should
  // hold no more than a second or two. A packet may be larger than a chunk.
  chunk_count: Int,
  chunk_size: Int = 1 << 20,

  // Sound is recorded less than this far ahead of its pictures, or behind them.
  max_lag: Duration = 1s,
}

pub type BadSettings =
  | not_positive(Text)  // This has the setting's name.
  | too_much_memory

BadSettings is Shown {
  fn text(self) -> Text {
    match self {
      :not_positive(name) => "{name} has to be more than zero"
      :too_much_memory => "chunk_count * chunk_size is more bytes than can be addressed"
    }
  }
}

pub fn Settings.check(self) fails BadSettings {
  if @chunk_count <= 0 { fail :not_positive("chunk_count") }
  if @chunk_size <= 0 { fail :not_positive("chunk_size") }
  if @max_lag <= 0s { fail :not_positive("max_lag") }
  if @chunk_count > Size.max_items() / @chunk_size { fail :too_much_memory }
}
