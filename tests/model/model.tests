// A plain version of the store, which keeps every packet for ever and searches them all. It calls
// none of the store's code, so that one slip can't change both.

import sideline { Booking, Header, Settings, Span }
import ../support/packets { Outcome, Packet, decoded }

// Chunks are numbered in the order that they're filled, and never reused.
pub data Recorded { packet: Packet, position: Int, chunks: List<Int> }
pub data Kept { number: Int, span: Span, recorded: List<Recorded>, is_cut_short: Bool = false }
pub data Waiting { number: Int, span: Span, first_chunk: Int, allowance: Int }

// What's sent from one key frame up to the next. Need is set when that one comes, if it could
// repeat.
pub data Cycle {
  packets: List<Packet>,
  position: Int,
  is_interrupted: Bool = false,
  need: Int? = none,
}

pub data Model {
  settings: Settings,
  recorded: List<Recorded> = [],
  size: Int = 0,
  oldest_live_chunk: Int = 0,
  kept: List<Kept> = [],
  waiting: List<Waiting> = [],
  bookings: List<Booking> = [],  // Every one that the store has accepted.
  last_number: Int = 0,
  key_frames_since_loss: List<Duration> = [],
  offered: List<Duration> = [],
  cycles: List<Cycle> = [],
}

pub fn Model.last_sound(self) -> Header? {
  @recorded.last_where(each => each.packet.header.kind == :sound)?.packet.header
}

pub fn Model.last_picture(self) -> read Recorded? {
  @recorded.last_where(each => each.packet.header.kind != :sound)
}

pub fn Model.pictures_end(self) -> Duration? { decoded(try @last_picture()?.packet.header) }

pub fn Model.key_frames(self) -> List<Duration> {
  @recorded
    .map(each => each.packet.header)
    .filter(header => header.kind == :key_frame)
    .map(header => header.time)
}

fn Model.chunks_from(self, first: Int) -> List<Int> {
  List.filled_by(@size.ceil_div(@settings.chunk_size) - first, i => first + i)
}

pub fn Model.pinned(self) -> Set<Int> {
  saved = @kept.flat_map(kept => kept.recorded.flat_map(each => each.chunks))
  Set.of(saved + @waiting.flat_map(waiting => @chunks_from(waiting.first_chunk)))
}

fn Model.set_aside(self) -> Int { @waiting.map(waiting => waiting.allowance).max() else 0 }

pub fn Model.has_reached(self, moment: Duration) -> Bool {
  @live() is some(live) and moment <= live.end
}

pub fn Model.save_booking(edit self, index: Size, is_cut_short: Bool) {
  Waiting { number, span, .. } = @waiting.remove(index)
  end = if is_cut_short { @live()?.end else panic("a booking is live") } else { span.end }
  recorded = @footage(span.start, end)
  @kept.push(Kept { number, span: Span { ..span, end }, recorded, is_cut_short })
  @kept.sort_by(kept => kept.number)
}

fn Model.is_in_order(self, header: Header) -> Bool {
  if header.kind == :sound {
    if @pictures_end() is some(now) and now - header.time >= @settings.max_lag { return false }
    last = @last_sound() else return true
    return last.time < header.time and last.time + last.duration <= header.time + header.duration
  }

  if @pictures_end() is some(now) and decoded(header) <= now { return false }
  header.kind == :frame or @key_frames().all(time => time < header.time)
}

// Returns the greatest time that was accepted, if this one is too far ahead.
fn Model.jumped_from(self, time: Duration) -> Duration? {
  jump = try @settings.longest_jump
  greatest = try @recorded.map(each => each.packet.header.time).max()
  previous = try @offered.last()
  if time - greatest > jump and time - previous > jump { greatest } else { none }
}

fn Model.lose_picture(edit self) {
  @key_frames_since_loss.clear()
  if edit @cycles.last() is some(cycle) { cycle.is_interrupted = true }
}

pub fn Model.record(edit self, packet: Packet) -> Outcome {
  Packet { header, bytes } = packet
  Settings { chunk_size, chunk_count, .. } = @settings
  jumped_from = @jumped_from(header.time)
  @offered.push(header.time)
  if @last_picture() is some(last)
      and last.packet == packet
      and last.chunks[0] >= @oldest_live_chunk {
    return :otherwise_rejected
  }

  if bytes.size > (chunk_count - @pinned().size - 1) * chunk_size or not @is_in_order(header) {
    if header.kind != :sound { @lose_picture() }
    return :otherwise_rejected
  }

  if header.kind == :sound and header.duration > (@settings.longest_jump else header.duration) {
    return :otherwise_rejected
  }

  if header.kind == :frame and not @key_frames_since_loss.any(time => time <= header.time) {
    if not @key_frames_since_loss.is_empty() { @add_to_cycle(packet) }
    return :otherwise_rejected
  }

  if jumped_from is some(greatest) {
    if header.kind != :sound { @lose_picture() }
    return :too_far_ahead(greatest)
  }

  filled = (@size + bytes.size).ceil_div(chunk_size)
  started = filled - @size.ceil_div(chunk_size)
  if not @waiting.is_empty() and started > @set_aside() + @room_for_clips() {
    while not @waiting.is_empty() { @save_booking(0, is_cut_short: true) }
  }

  for edit waiting in @waiting { waiting.allowance = max(0, waiting.allowance - started) }
  if header.kind == :key_frame { @key_frames_since_loss.push(header.time) }
  if header.kind != :sound and @pictures_end() is some(last) and decoded(header) - last > 1s {
    @cycles[@cycles.size - 1].is_interrupted = true
  }

  @add_to_cycle(packet)
  chunks = List.filled_by(bytes.size, i => (@size + i) / chunk_size)
  @recorded.push(Recorded { packet, position: @size, chunks })
  @size += bytes.size

  // Live history is as long as it can be, given the pinned chunks that are older than it.
  pinned = @pinned()
  while filled - @oldest_live_chunk + pinned.count(n => n < @oldest_live_chunk) > chunk_count {
    @oldest_live_chunk += 1
  }

  while @waiting.find_where(waiting => @has_reached(waiting.span.end)) is some(index) {
    @save_booking(index, is_cut_short: false)
  }

  :accepted
}

pub fn Model.footage(self, start: Duration, end: Duration) -> List<Recorded> {
  key = @recorded.find_where(each => {
    each.packet.header.kind == :key_frame and each.packet.header.time == start
  }) else panic("footage starts at a key frame")

  pictures = @recorded[key + 1..].filter(each => {
    header = each.packet.header
    header.kind != :sound and header.time >= start and decoded(header) <= end
  })

  sounds = @recorded.filter(each => {
    header = each.packet.header
    header.kind == :sound and header.time + header.duration > start and header.time <= end
  })

  [@recorded[key]] + (pictures + sounds).sorted_by(each => decoded(each.packet.header))
}

fn Model.is_live_from(self, key_frame: Duration) -> Bool {
  @footage(key_frame, 99h).all(each => each.chunks[0] >= @oldest_live_chunk)
}

pub fn Model.live(self) -> Span? {
  start = try @key_frames().first_where(time => @is_live_from(time))
  pictures_end = try @pictures_end()
  sound_end = max(@last_sound()?.time else -99h, pictures_end - @settings.max_lag)
  end = min(pictures_end, sound_end)
  if start <= end { Span { start, end } } else { none }
}

pub fn Model.span_for(self, from: Duration, to: Duration) -> Span? {
  live = try @live()
  if not live.start <= from <= to <= live.end { return none }
  Span { start: try @key_frames().last_where(time => time <= from), end: to }
}

// The bytes since the first packet that the reserve is using. It uses what a replay of its own
// length needs, and the pictures of the last window, as far back as the last that was overwritten.
fn Model.bytes_in_use_by_reserve(self, window: Duration) -> Int {
  live = @live() else return 0
  span = @span_for(max(live.start, live.end - @settings.reserve), live.end) else panic("it's live")
  now = @pictures_end() else panic("history has a picture")
  pictures = @recorded.filter(each => {
    each.packet.header.kind != :sound and decoded(each.packet.header) > now - window
  })

  oldest = pictures.find_last_where(each => each.chunks[0] < @oldest_live_chunk) else 0
  (@footage(span.start, 99h) + pictures[oldest..]).map(each => @size - each.position).max() else 0
}

// Paused is the length of all the pauses before the picture.
type Picture { header: Header, position: Int, paused: Duration }

fn Model.pictures(self) -> List<Picture> {
  var pictures = List<Picture>(), paused = 0s
  for each in @recorded {
    header = each.packet.header
    if header.kind == :sound { continue }
    step = decoded(header) - decoded(pictures.last()?.header else header)
    if step > 1s { paused += step }
    pictures.push(Picture { header, position: each.position, paused })
  }

  pictures
}

// The positions at which each whole second without a pause starts and ends.
fn whole_seconds(pictures: [Picture]) -> List<(Int, Int)> {
  first = pictures.first() else return []
  next =
    pictures.find_where(each => decoded(each.header) >= decoded(first.header) + 1s) else return []
  later = whole_seconds(pictures[next..])
  if pictures[next].paused > first.paused { return later }
  [(first.position, pictures[next].position)] + later
}

// How much had been filmed when a key frame was shown. Its lead is left out if a pause may be in
// it.
fn filmed_until(pictures: [Picture], key: Picture) -> Duration {
  (if may_hide_pause(pictures, key) { decoded(key.header) } else { key.header.time }) - key.paused
}

// This goes by the pictures up to the next key frame.
fn may_hide_pause(pictures: [Picture], key: Picture) -> Bool {
  at = pictures.partition_point(each => each.position < key.position)
  reach = key.header.time - decoded(pictures[at - 1].header)
  if reach <= 1s { return false }

  for index in at + 1..pictures.size {
    header = pictures[index].header
    step = decoded(header) - decoded(pictures[index - 1].header)
    if step > 1s { return key.header.decode_lead >= 1s or reach >= step }
    if decoded(header) >= key.header.time { return false }
    if header.kind == :key_frame { break }
  }

  true
}

// A key frame's time, less the pauses that it's shown after.
fn time_without_pauses(
  pictures: [Picture],
  key: Picture,
  next_key: Picture,
  max_lag: Duration,
) -> Duration {
  shown = key.header.time
  later = pictures.filter(each => key.position <= each.position <= next_key.position)
  var paused = key.paused
  for index in 1..later.size {
    (start, end) = (decoded(later[index - 1].header), decoded(later[index].header))
    if end - start > 1s and shown - start >= end - shown and shown - start >= max_lag {
      paused += min(shown, end) - start
    }
  }

  shown - paused
}

// The longest gap between key frames, from the last one that ended before a position.
fn longest_key_frame_gap(pictures: [Picture], since: Int, max_lag: Duration) -> Duration {
  keys = pictures.filter(each => each.header.kind == :key_frame)
  var longest = 0s
  for index in max(1, keys.count(key => key.position < since) - 1)..keys.size {
    start = time_without_pauses(pictures, keys[index - 1], keys[index], max_lag)
    longest = max(longest, filmed_until(pictures, keys[index]) - start)
  }

  longest
}

fn Model.add_to_cycle(edit self, packet: Packet) {
  if edit @cycles.last() is some(cycle) {
    key = cycle.packets[0].header
    if packet.header.kind != :key_frame {
      cycle.packets.push(packet)
    } else if packet.header.decode_lead == key.decode_lead {
      cycle.need = need_if_repeated(cycle.packets, packet.header.time - key.time, @settings)
    }
  }

  if packet.header.kind == :key_frame { @cycles.push(Cycle { packets: [packet], position: @size }) }
}

// Plays a cycle over and over, and counts the bytes for as long as the reserve may need its key
// frame.
fn need_if_repeated(packets: [Packet], period: Duration, settings: Settings) -> Int {
  key_time = packets[0].header.time
  until = key_time + period + settings.reserve + settings.max_lag
  var shift = 0s, need = 0
  while packets.any(each => each.header.time + each.header.duration + shift > key_time) {
    shift -= period
  }

  loop {
    for packet in packets {
      Header { kind, time, duration, .. } = packet.header
      if kind != :sound and decoded(packet.header) + shift >= until { return need }
      is_its_sound = kind == :sound and time + duration + shift > key_time
      if need > 0 or shift >= 0s or is_its_sound { need += packet.bytes.size }
    }

    shift += period
  }
}

fn Model.is_steady(self) -> Bool {
  [first, second, ..] = @cycles else return false
  period = second.packets[0].header.time - first.packets[0].header.time
  for number, cycle in @cycles {
    if number < @cycles.size - 1 and cycle.packets.size != first.packets.size { return false }
    for index, packet in cycle.packets {
      Packet { header, bytes } = first.packets.get(index) else return false
      expected = Header { ..header, time: header.time + period * number }
      if packet.header != expected or packet.bytes.size != bytes.size { return false }
    }
  }

  true
}

// The bytes that the reserve will need, if the camera has been steady for long enough to tell.
fn Model.steady_need(self) -> Int {
  if not @is_steady() { return 0 }
  pictures = @pictures()
  has_filmed_a_second =
    decoded(pictures[pictures.size - 1].header) - decoded(pictures[0].header) >= 1s
  is_over_peak = @size - pictures[0].position > @settings.peak_bytes_per_second
  if has_filmed_a_second or is_over_peak { @cycles[0].need else 0 } else { 0 }
}

// The least that a cycle needs, from the last one that was measured before a position.
fn Model.least_cycle_need(self, since: Int) -> Int {
  var needs = List<Int>()
  for index in 1..@cycles.size - 1 {
    if @cycles[index].need is some(need) and not @cycles[index].is_interrupted {
      if @cycles[index + 1].position < since { needs.clear() }
      needs.push(need)
    }
  }

  needs.min() else @cycles[0].need else 0
}

// The bytes that the reserve will need, going by the last window of whole seconds.
fn Model.forecast(self, window: Duration) -> Int {
  pictures = @pictures()
  seconds = whole_seconds(pictures)
  recent = seconds.last_items(window.round_up(1s).seconds())
  if recent.is_empty() { return 0 }

  (_, since) = seconds.get(seconds.size - recent.size - 1) else (0, 0)
  gap = longest_key_frame_gap(pictures, since, @settings.max_lag)
  overdue = max(0s, gap - @settings.key_frame_interval)
  wanted = (window + overdue).round_up(1s).seconds()
  sizes = recent.map(((start, end)) => end - start)
  by_cycles = min(@least_cycle_need(recent[0].1), (sizes.max() else 0) * wanted)
  max((sizes.sum() * wanted).ceil_div(recent.size), by_cycles)
}

pub fn Model.room_for_clips(self) -> Int {
  Settings { chunk_count, chunk_size, reserve, key_frame_interval, max_lag, .. } = @settings
  history = @live().map(live => live.end - live.start) else 0s
  is_short = history < reserve and @key_frames().any(time => not @is_live_from(time))
  window = reserve + key_frame_interval + max_lag + max_lag
  forecast = @forecast(window)
  if is_short and forecast == 0 { return 0 }

  live_size = @size - @oldest_live_chunk * chunk_size
  promised = window.round_up(1s).seconds() * @settings.peak_bytes_per_second
  measured = max(forecast, if is_short { live_size } else { @bytes_in_use_by_reserve(window) })
  reserved = max(max(promised, measured), @steady_need()).ceil_div(chunk_size) + 1
  max(0, max(0, chunk_count - reserved - @pinned().size) - @set_aside())
}

// What a booking would have if it were accepted, and how many chunks that would need.
pub fn Model.quote(self, span: Span) -> (Waiting, Int) {
  Settings { chunk_size, max_lag, peak_bytes_per_second, .. } = @settings
  first = @recorded.first_where(each => {
    Header { kind, time, duration, .. } = each.packet.header
    (kind == :key_frame and time == span.start) or (kind == :sound and time + duration > span.start)
  }) else panic("a booking starts at a key frame")

  now = @pictures_end() else panic("history has a picture")
  seconds = (span.end + max_lag - now).round_up(1s).seconds() + 1
  allowance = (seconds * peak_bytes_per_second).ceil_div(chunk_size)
  waiting = Waiting { number: @last_number + 1, span, first_chunk: first.chunks[0], allowance }
  chunks = if @has_reached(span.end) {
    @footage(span.start, span.end).flat_map(each => each.chunks)
  } else {
    @chunks_from(waiting.first_chunk)
  }

  added = if @has_reached(span.end) { 0 } else { max(0, allowance - @set_aside()) }
  (waiting, Set.of(chunks).difference(@pinned()).size + added)
}
