// Works out what the reserve needs if the camera repeats itself. A cycle is what it sends from one
// key frame up to the next.
//
// An average rate can't tell that, since live history has to start at a key frame. So it can need
// one more of those than its length suggests, and they may be most of the bytes.

import ../packet { Header, Kind }
import ../settings { Settings, reserve_window }
import ./recent { Recent }

// A packet's place in its cycle, which is the same in every cycle if the camera is steady.
type Slot {
  kind: Kind,
  after_key_frame: Duration,  // How long after the cycle's key frame it's shown or heard.
  duration: Duration,
  decode_lead: Duration,
  bytes_before: Int,
  size: Size,
}

pub type Cycles {
  settings: Settings,
  key_frame: Header? = none,
  current: List<Slot> = [],
  previous: List<Slot> = [],  // This ends with the key frame that came after it.
  size: Int = 0,
  is_interrupted: Bool = false,
  pub readonly is_steady: Bool = true,  // Whether each cycle has been like the one before, so far.

  // The bytes that the reserve needs if a cycle repeats. The first is kept apart, since it lacks
  // any sound that started late. The latest is the last of the others that wasn't interrupted.
  pub readonly first_need: Size = 0,
  latest_need: Size? = none,
  recent_needs: Recent<Size?>,
}

pub fn Cycles.new(settings: Settings) -> Cycles {
  Cycles { settings, recent_needs: Recent.new(reserve_window(settings).whole_seconds) }
}

// Key frames have to come in the order in which they're shown.
pub fn Cycles.add(edit self, header: Header, size: Size) {
  if header.kind is :key_frame { @start_cycle(header, size) }
  @push(header, size)
}

fn Cycles.start_cycle(edit self, header: Header, size: Size) {
  // If the leads differ, the last cycle can't repeat, and a pause may have cut it short.
  if @key_frame is some(last) and last.decode_lead == header.decode_lead {
    need = @need_if_repeated(header.time - last.time)
    if @previous.is_empty() {
      @first_need = need
    } else if not @is_interrupted {
      @latest_need = need
    }
  }

  @push(header, size)
  swap(edit @previous, edit @current)
  @current.clear()
  @key_frame = header
  @size = 0
  @is_interrupted = false
}

// Notes that some of this cycle is missing.
pub fn Cycles.interrupt(edit self) { @is_interrupted = true }

pub fn Cycles.end_second(edit self) { @recent_needs.add(@latest_need) }

// The need of the quietest recent cycle, or of the first if no other has been measured.
pub fn Cycles.least_need(self) -> Size {
  var least = @latest_need else @first_need
  for need in @recent_needs.readings { least = min(least, need else least) }
  least
}

fn Cycles.push(edit self, header: Header, size: Size) {
  key_frame = @key_frame else return

  // A cycle that's larger than the store leaves no room whatever follows, and it may never end.
  if @size > @settings.chunk_count * @settings.chunk_size { return }

  slot = Slot {
    kind: header.kind,
    after_key_frame: header.time - key_frame.time,
    duration: header.duration,
    decode_lead: header.decode_lead,
    bytes_before: @size,
    size,
  }

  if not @previous.is_empty() and @previous.get(@current.size) != slot { @is_steady = false }
  @current.push(slot)
  @size += size
}

// The reserve needs a key frame and its sound until live history is the reserve's length past the
// next key frame, and the pictures can be max_lag further on by then. Either end of that stretch
// may be in another repeat of the cycle.
fn Cycles.need_if_repeated(self, length: Duration) -> Size {
  period = length.micros()
  needed_until = period + @settings.reserve.micros() + @settings.max_lag.micros()
  var start = i128(0), end = i128(Size.max_items())
  for slot in @current {
    if slot.kind is :sound {
      heard_until = slot.after_key_frame + slot.duration
      first_heard = 1 - heard_until.micros().ceil_div(period)
      start = min(start, @position_in_repeat(slot, first_heard))
    } else {
      decoded = slot.after_key_frame - slot.decode_lead
      first_too_late = (needed_until - decoded.micros()).ceil_div(period)
      end = min(end, @position_in_repeat(slot, first_too_late))
    }
  }

  // It stops at more than any store can spare.
  Size(min(end - start, i128(Size.max_items())))
}

fn Cycles.position_in_repeat(self, slot: Slot, repeat: Int) -> i128 {
  i128(repeat) * i128(@size) + i128(slot.bytes_before)
}
