// The room for clips, which is what the reserve and the waiting bookings leave.

part of sideline

// How many more chunks clips may pin. It leaves what the settings say that the reserve needs, or
// what it's really using or is going to, if that's more. It also leaves what's set aside for
// waiting bookings.
pub fn Store.room_for_clips(self) -> Size {
  claim result == 0 or result <= @ring.unpinned - @reserved_chunks - @set_aside()

  reserved = @chunks_for_reserve() else return 0
  max(0, @ring.unpinned - reserved - @set_aside())
}

// No one estimate suits every camera, so the reserve gets the largest of four. There's no answer if
// history is already short, and too little has been filmed to say how much more it needs.
fn Store.chunks_for_reserve(self) -> Size? {
  // For a camera that keeps to its settings. This one is in chunks, and the others are in bytes.
  promised = @reserved_chunks

  // For one that has just strayed from them, with a burst, an overdue key frame or early sound.
  in_use = @bytes_in_use_by_reserve()

  // For one that goes on being busier than they say, or sending its key frames further apart.
  by_average = @meter.average_forecast()

  // For one that repeats itself, with key frames so large that an average falls short.
  by_cycle = @meter.cycle_forecast()

  if by_average is none and @is_short_of_reserve() { return none }
  measured = max(in_use, max(by_average else 0, by_cycle))
  max(promised, config.chunks_to_hold(measured, @ring.chunk_size))
}

fn Store.bytes_in_use_by_reserve(self) -> Size {
  if @is_short_of_reserve() { return @ring.end - @ring.start }

  window = config.reserve_window(@settings)
  start = @timeline.reserve_position(@settings.reserve, window.length) else return 0
  @ring.end - start
}

// A new recording isn't short just because it hasn't yet run for as long as the reserve.
fn Store.is_short_of_reserve(self) -> Bool {
  @timeline.has_lost_history and @live_history() < @settings.reserve
}
