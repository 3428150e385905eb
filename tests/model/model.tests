// A plain version of the store, which keeps every packet for ever and searches them all. It calls
// none of the store's code, so that one slip can't change both.

import sideline { Booking, Header, Settings, Span }
import ../support/packets { Outcome, Packet, decoded }
import ./cycles { Cycle, add_to_cycle }
import ./room { room_for_clips }

// Chunks are numbered in the order that they're filled, and never reused.
pub data Recorded { packet: Packet, position: Int, chunks: List<Int> }
pub data Kept { number: Int, span: Span, recorded: List<Recorded>, is_cut_short: Bool = false }
pub data Waiting { number: Int, span: Span, first_chunk: Int, allowance: Int }

pub data Model {
  settings: Settings,
  recorded: List<Recorded> = [],
  size: Int = 0,
  oldest_live_chunk: Int = 0,
  kept: List<Kept> = [],
  waiting: List<Waiting> = [],
  bookings: List<Booking> = [],  // Every one that the store has accepted.
  last_number: Int = 0,
  key_frames_since_loss: List<Duration> = [],
  offered: List<Duration> = [],
  cycles: List<Cycle> = [],
}

pub fn Model.last_sound(self) -> Header? {
  @recorded.last_where(each => each.packet.header.kind == :sound)?.packet.header
}

pub fn Model.last_picture(self) -> read Recorded? {
  @recorded.last_where(each => each.packet.header.kind != :sound)
}

pub fn Model.pictures_end(self) -> Duration? { decoded(try @last_picture()?.packet.header) }

pub fn Model.key_frames(self) -> List<Duration> {
  @recorded
    .map(each => each.packet.header)
    .filter(header => header.kind == :key_frame)
    .map(header => header.time)
}

fn Model.chunks_from(self, first: Int) -> List<Int> {
  List.filled_by(@size.ceil_div(@settings.chunk_size) - first, i => first + i)
}

pub fn Model.pinned(self) -> Set<Int> {
  saved = @kept.flat_map(kept => kept.recorded.flat_map(each => each.chunks))
  Set.of(saved + @waiting.flat_map(waiting => @chunks_from(waiting.first_chunk)))
}

pub fn Model.set_aside(self) -> Int { @waiting.map(waiting => waiting.allowance).max() else 0 }

pub fn Model.has_reached(self, moment: Duration) -> Bool {
  @live() is some(live) and moment <= live.end
}

pub fn Model.save_booking(edit self, index: Size, is_cut_short: Bool) {
  Waiting { number, span, .. } = @waiting.remove(index)
  end = if is_cut_short { @live()?.end else panic("a booking is live") } else { span.end }
  recorded = @footage(span.start, end)
  @kept.push(Kept { number, span: Span { ..span, end }, recorded, is_cut_short })
  @kept.sort_by(kept => kept.number)
}

fn Model.is_in_order(self, header: Header) -> Bool {
  if header.kind == :sound {
    if @pictures_end() is some(now) and now - header.time >= @settings.max_lag { return false }
    last = @last_sound() else return true
    return last.time < header.time and last.time + last.duration <= header.time + header.duration
  }

  if @pictures_end() is some(now) and decoded(header) <= now { return false }
  header.kind == :frame or @key_frames().all(time => time < header.time)
}

// Returns the greatest time that was accepted, if this one is too far ahead.
fn Model.jumped_from(self, time: Duration) -> Duration? {
  jump = try @settings.longest_jump
  greatest = try @recorded.map(each => each.packet.header.time).max()
  previous = try @offered.last()
  if time - greatest > jump and time - previous > jump { greatest } else { none }
}

fn Model.lose_picture(edit self) {
  @key_frames_since_loss.clear()
  if edit @cycles.last() is some(cycle) { cycle.is_interrupted = true }
}

pub fn Model.record(edit self, packet: Packet) -> Outcome {
  Packet { header, bytes } = packet
  Settings { chunk_size, chunk_count, .. } = @settings
  jumped_from = @jumped_from(header.time)
  @offered.push(header.time)
  if @last_picture() is some(last)
      and last.packet == packet
      and last.chunks[0] >= @oldest_live_chunk {
    return :otherwise_rejected
  }

  if bytes.size > (chunk_count - @pinned().size - 1) * chunk_size or not @is_in_order(header) {
    if header.kind != :sound { @lose_picture() }
    return :otherwise_rejected
  }

  if header.kind == :sound and header.duration > (@settings.longest_jump else header.duration) {
    return :otherwise_rejected
  }

  if header.kind == :frame and not @key_frames_since_loss.any(time => time <= header.time) {
    if not @key_frames_since_loss.is_empty() {
      add_to_cycle(edit @cycles, packet, @size, @settings)
    }

    return :otherwise_rejected
  }

  if jumped_from is some(greatest) {
    if header.kind != :sound { @lose_picture() }
    return :too_far_ahead(greatest)
  }

  filled = (@size + bytes.size).ceil_div(chunk_size)
  started = filled - @size.ceil_div(chunk_size)
  if not @waiting.is_empty() and started > @set_aside() + room_for_clips(self) {
    while not @waiting.is_empty() { @save_booking(0, is_cut_short: true) }
  }

  for edit waiting in @waiting { waiting.allowance = max(0, waiting.allowance - started) }
  if header.kind == :key_frame { @key_frames_since_loss.push(header.time) }
  if header.kind != :sound and @pictures_end() is some(last) and decoded(header) - last > 1s {
    @cycles[@cycles.size - 1].is_interrupted = true
  }

  add_to_cycle(edit @cycles, packet, @size, @settings)
  chunks = List.filled_by(bytes.size, i => (@size + i) / chunk_size)
  @recorded.push(Recorded { packet, position: @size, chunks })
  @size += bytes.size

  // Live history is as long as it can be, given the pinned chunks that are older than it.
  pinned = @pinned()
  while filled - @oldest_live_chunk + pinned.count(n => n < @oldest_live_chunk) > chunk_count {
    @oldest_live_chunk += 1
  }

  while @waiting.find_where(waiting => @has_reached(waiting.span.end)) is some(index) {
    @save_booking(index, is_cut_short: false)
  }

  :accepted
}

pub fn Model.footage(self, start: Duration, end: Duration) -> List<Recorded> {
  key = @recorded.find_where(each => {
    each.packet.header.kind == :key_frame and each.packet.header.time == start
  }) else panic("footage starts at a key frame")

  pictures = @recorded[key + 1..].filter(each => {
    header = each.packet.header
    header.kind != :sound and header.time >= start and decoded(header) <= end
  })

  sounds = @recorded.filter(each => {
    header = each.packet.header
    header.kind == :sound and header.time + header.duration > start and header.time <= end
  })

  [@recorded[key]] + (pictures + sounds).sorted_by(each => decoded(each.packet.header))
}

pub fn Model.is_live_from(self, key_frame: Duration) -> Bool {
  @footage(key_frame, 99h).all(each => each.chunks[0] >= @oldest_live_chunk)
}

pub fn Model.live(self) -> Span? {
  start = try @key_frames().first_where(time => @is_live_from(time))
  pictures_end = try @pictures_end()
  sound_end = max(@last_sound()?.time else -99h, pictures_end - @settings.max_lag)
  end = min(pictures_end, sound_end)
  if start <= end { Span { start, end } } else { none }
}

pub fn Model.span_for(self, from: Duration, to: Duration) -> Span? {
  live = try @live()
  if not live.start <= from <= to <= live.end { return none }
  Span { start: try @key_frames().last_where(time => time <= from), end: to }
}

// What a booking would have if it were accepted, and how many chunks that would need.
pub fn Model.quote(self, span: Span) -> (Waiting, Int) {
  Settings { chunk_size, max_lag, peak_bytes_per_second, .. } = @settings
  first = @recorded.first_where(each => {
    Header { kind, time, duration, .. } = each.packet.header
    (kind == :key_frame and time == span.start) or (kind == :sound and time + duration > span.start)
  }) else panic("a booking starts at a key frame")

  now = @pictures_end() else panic("history has a picture")
  seconds = (span.end + max_lag - now).round_up(1s).seconds() + 1
  allowance = (seconds * peak_bytes_per_second).ceil_div(chunk_size)
  waiting = Waiting { number: @last_number + 1, span, first_chunk: first.chunks[0], allowance }
  chunks = if @has_reached(span.end) {
    @footage(span.start, span.end).flat_map(each => each.chunks)
  } else {
    @chunks_from(waiting.first_chunk)
  }

  added = if @has_reached(span.end) { 0 } else { max(0, allowance - @set_aside()) }
  (waiting, Set.of(chunks).difference(@pinned()).size + added)
}
