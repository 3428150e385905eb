// Works out what the reserve needs if the camera repeats itself. A cycle is what it sends from one
// key frame up to the next.
//
// An average rate can't tell that, since live history has to start at a key frame. So it can need
// one more of those than its length suggests, and they may be most of the bytes.

import ./packet { Header }
import ./settings { Settings }
import ./timeline { Entry }

// An entry's time and position count from those of its cycle's key frame.
pub type Cycles {
  settings: Settings,
  key_frame: Header? = none,
  current: List<Entry> = [],
  previous: List<Entry> = [],  // This ends with the key frame that came after it.
  size: Int = 0,
  is_interrupted: Bool = false,
  pub readonly is_steady: Bool = true,  // Whether each cycle has been like the one before, so far.

  // The bytes that the reserve needs if a cycle repeats. The first is kept apart, since it lacks
  // any sound that started late. The latest is the last of the others that wasn't interrupted.
  pub readonly first_need: Size = 0,
  pub readonly latest_need: Size? = none,
}

pub fn Cycles.new(settings: Settings) -> Cycles { Cycles { settings } }

// Key frames have to come in the order in which they're shown.
pub fn Cycles.add(edit self, header: Header, size: Size) {
  if header.kind is :key_frame { @start_cycle(header, size) }
  @push(header, size)
}

fn Cycles.start_cycle(edit self, header: Header, size: Size) {
  // If the leads differ, the last cycle can't repeat, and a pause may have cut it short.
  if @key_frame is some(last) and last.decode_lead == header.decode_lead {
    need = @need_if_repeated(header.time - last.time)
    if @previous.is_empty() {
      @first_need = need
    } else if not @is_interrupted {
      @latest_need = need
    }
  }

  @push(header, size)
  swap(edit @previous, edit @current)
  @current.clear()
  @key_frame = header
  @size = 0
  @is_interrupted = false
}

// Notes that some of this cycle is missing.
pub fn Cycles.interrupt(edit self) { @is_interrupted = true }

fn Cycles.push(edit self, header: Header, size: Size) {
  key_frame = @key_frame else return

  // A cycle that's larger than the store leaves no room whatever follows, and it may never end.
  if @size > @settings.chunk_count * @settings.chunk_size { return }

  entry = Entry {
    header: Header { ..header, time: header.time - key_frame.time },
    position: @size,
    size,
  }

  if not @previous.is_empty() and @previous.get(@current.size) != entry { @is_steady = false }
  @current.push(entry)
  @size += size
}

// The reserve needs a key frame and its sound until live history is the reserve's length past the
// next key frame, and the pictures can be max_lag further on by then. Either end of that stretch
// may be in another repeat of the cycle.
fn Cycles.need_if_repeated(self, length: Duration) -> Size {
  period = length.micros()
  needed_until = period + @settings.reserve.micros() + @settings.max_lag.micros()
  var start = i128(0), end = i128(Size.max_items())
  for entry in @current {
    if entry.header.kind is :sound {
      first_heard = 1 - entry.header.end().micros().ceil_div(period)
      start = min(start, @position_in_repeat(entry, first_heard))
    } else {
      first_too_late = (needed_until - entry.header.decode_time().micros()).ceil_div(period)
      end = min(end, @position_in_repeat(entry, first_too_late))
    }
  }

  // It stops at more than any store can spare.
  Size(min(end - start, i128(Size.max_items())))
}

fn Cycles.position_in_repeat(self, entry: Entry, repeat: Int) -> i128 {
  i128(repeat) * i128(@size) + i128(entry.position)
}
