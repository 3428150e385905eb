test "an allowance stops at more chunks than any store can spare" {
  ages = (1 << 60) * 1us
  settings = Settings {
    chunk_count: 8,
    chunk_size: 1,
    reserve: 2s,
    peak_bytes_per_second: each(1 << 10, 1 << 40),
    key_frame_interval: 3s,
  }

  expect allowance(settings, -ages, ages) == Size.max_items()
}
