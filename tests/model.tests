// Compares the store with a plain version, which keeps every packet for ever and searches them all.

import random
import sideline {
  Booking, Header, Kind, NoRoom, NotSaved, NotWaiting, Settings, Span, Store, Unavailable,
}
import ./support/hard_camera { HardCamera, Trial, tick }
import ./support/packets { Outcome, Packet, decoded, offer, packets_in }

// Chunks are numbered in the order that they're filled, and never reused.
type Recorded { packet: Packet, position: Int, chunks: List<Int> }
type Kept { number: Int, span: Span, recorded: List<Recorded>, is_cut_short: Bool = false }
type Waiting { number: Int, span: Span, first_chunk: Int, allowance: Int }

// What's sent from one key frame up to the next. Need is set when that one comes, if it could
// repeat.
type Cycle { packets: List<Packet>, position: Int, is_interrupted: Bool = false, need: Int? = none }

type Model {
  settings: Settings,
  recorded: List<Recorded> = [],
  size: Int = 0,
  oldest_live_chunk: Int = 0,
  kept: List<Kept> = [],
  waiting: List<Waiting> = [],
  bookings: List<Booking> = [],  // Every one that the store has accepted.
  last_number: Int = 0,
  key_frames_since_loss: List<Duration> = [],
  offered: List<Duration> = [],
  cycles: List<Cycle> = [],
}

fn Model.last_sound(self) -> Header? {
  @recorded.last_where(each => each.packet.header.kind == :sound)?.packet.header
}

fn Model.last_picture(self) -> read Recorded? {
  @recorded.last_where(each => each.packet.header.kind != :sound)
}

fn Model.pictures_end(self) -> Duration? { decoded(try @last_picture()?.packet.header) }

fn Model.key_frames(self) -> List<Duration> {
  @recorded
    .map(each => each.packet.header)
    .filter(header => header.kind == :key_frame)
    .map(header => header.time)
}

fn Model.chunks_from(self, first: Int) -> List<Int> {
  List.filled_by(@size.ceil_div(@settings.chunk_size) - first, i => first + i)
}

fn Model.pinned(self) -> Set<Int> {
  saved = @kept.flat_map(kept => kept.recorded.flat_map(each => each.chunks))
  Set.of(saved + @waiting.flat_map(waiting => @chunks_from(waiting.first_chunk)))
}

fn Model.set_aside(self) -> Int { @waiting.map(waiting => waiting.allowance).max() else 0 }

fn Model.has_reached(self, moment: Duration) -> Bool {
  @live() is some(live) and moment <= live.end
}

fn Model.save_booking(edit self, index: Size, is_cut_short: Bool) {
  Waiting { number, span, .. } = @waiting.remove(index)
  end = if is_cut_short { @live()?.end else panic("a booking is live") } else { span.end }
  recorded = @footage(span.start, end)
  @kept.push(Kept { number, span: Span { ..span, end }, recorded, is_cut_short })
  @kept.sort_by(kept => kept.number)
}

fn Model.is_in_order(self, header: Header) -> Bool {
  if header.kind == :sound {
    if @pictures_end() is some(now) and now - header.time >= @settings.max_lag { return false }
    last = @last_sound() else return true
    return last.time < header.time and last.time + last.duration <= header.time + header.duration
  }

  if @pictures_end() is some(now) and decoded(header) <= now { return false }
  header.kind == :frame or @key_frames().all(time => time < header.time)
}

// Returns the greatest time that was accepted, if this one is too far ahead.
fn Model.jumped_from(self, time: Duration) -> Duration? {
  jump = try @settings.longest_jump
  greatest = try @recorded.map(each => each.packet.header.time).max()
  previous = try @offered.last()
  if time - greatest > jump and time - previous > jump { greatest } else { none }
}

fn Model.lose_picture(edit self) {
  @key_frames_since_loss.clear()
  if edit @cycles.last() is some(cycle) { cycle.is_interrupted = true }
}

fn Model.record(edit self, packet: Packet) -> Outcome {
  Packet { header, bytes } = packet
  Settings { chunk_size, chunk_count, .. } = @settings
  jumped_from = @jumped_from(header.time)
  @offered.push(header.time)
  if @last_picture() is some(last)
      and last.packet == packet
      and last.chunks[0] >= @oldest_live_chunk {
    return :otherwise_rejected
  }

  if bytes.size > (chunk_count - @pinned().size - 1) * chunk_size or not @is_in_order(header) {
    if header.kind != :sound { @lose_picture() }
    return :otherwise_rejected
  }

  if header.kind == :sound and header.duration > (@settings.longest_jump else header.duration) {
    return :otherwise_rejected
  }

  if header.kind == :frame and not @key_frames_since_loss.any(time => time <= header.time) {
    if not @key_frames_since_loss.is_empty() { @add_to_cycle(packet) }
    return :otherwise_rejected
  }

  if jumped_from is some(greatest) {
    if header.kind != :sound { @lose_picture() }
    return :too_far_ahead(greatest)
  }

  filled = (@size + bytes.size).ceil_div(chunk_size)
  started = filled - @size.ceil_div(chunk_size)
  if not @waiting.is_empty() and started > @set_aside() + @room_for_clips() {
    while not @waiting.is_empty() { @save_booking(0, is_cut_short: true) }
  }

  for edit waiting in @waiting { waiting.allowance = max(0, waiting.allowance - started) }
  if header.kind == :key_frame { @key_frames_since_loss.push(header.time) }
  if header.kind != :sound and @pictures_end() is some(last) and decoded(header) - last > 1s {
    @cycles[@cycles.size - 1].is_interrupted = true
  }

  @add_to_cycle(packet)
  chunks = List.filled_by(bytes.size, i => (@size + i) / chunk_size)
  @recorded.push(Recorded { packet, position: @size, chunks })
  @size += bytes.size

  // Live history is as long as it can be, given the pinned chunks that are older than it.
  pinned = @pinned()
  while filled - @oldest_live_chunk + pinned.count(n => n < @oldest_live_chunk) > chunk_count {
    @oldest_live_chunk += 1
  }

  while @waiting.find_where(waiting => @has_reached(waiting.span.end)) is some(index) {
    @save_booking(index, is_cut_short: false)
  }

  :accepted
}

fn Model.footage(self, start: Duration, end: Duration) -> List<Recorded> {
  key = @recorded.find_where(each => {
    each.packet.header.kind == :key_frame and each.packet.header.time == start
  }) else panic("footage starts at a key frame")

  pictures = @recorded[key + 1..].filter(each => {
    header = each.packet.header
    header.kind != :sound and header.time >= start and decoded(header) <= end
  })

  sounds = @recorded.filter(each => {
    header = each.packet.header
    header.kind == :sound and header.time + header.duration > start and header.time <= end
  })

  [@recorded[key]] + (pictures + sounds).sorted_by(each => decoded(each.packet.header))
}

fn Model.is_live_from(self, key_frame: Duration) -> Bool {
  @footage(key_frame, 99h).all(each => each.chunks[0] >= @oldest_live_chunk)
}

fn Model.live(self) -> Span? {
  start = try @key_frames().first_where(time => @is_live_from(time))
  pictures_end = try @pictures_end()
  sound_end = max(@last_sound()?.time else -99h, pictures_end - @settings.max_lag)
  end = min(pictures_end, sound_end)
  if start <= end { Span { start, end } } else { none }
}

fn Model.span_for(self, from: Duration, to: Duration) -> Span? {
  live = try @live()
  if not live.start <= from <= to <= live.end { return none }
  Span { start: try @key_frames().last_where(time => time <= from), end: to }
}

// The bytes since the first packet that the reserve is using. It uses what a replay of its own
// length needs, and the pictures of the last window, as far back as the last that was overwritten.
fn Model.bytes_in_use_by_reserve(self, window: Duration) -> Int {
  live = @live() else return 0
  span = @span_for(max(live.start, live.end - @settings.reserve), live.end) else panic("it's live")
  now = @pictures_end() else panic("history has a picture")
  pictures = @recorded.filter(each => {
    each.packet.header.kind != :sound and decoded(each.packet.header) > now - window
  })

  oldest = pictures.find_last_where(each => each.chunks[0] < @oldest_live_chunk) else 0
  (@footage(span.start, 99h) + pictures[oldest..]).map(each => @size - each.position).max() else 0
}

// Paused is the length of all the pauses before the picture.
type Picture { header: Header, position: Int, paused: Duration }

fn Model.pictures(self) -> List<Picture> {
  var pictures = List<Picture>(), paused = 0s
  for each in @recorded {
    header = each.packet.header
    if header.kind == :sound { continue }
    step = decoded(header) - decoded(pictures.last()?.header else header)
    if step > 1s { paused += step }
    pictures.push(Picture { header, position: each.position, paused })
  }

  pictures
}

// The positions at which each whole second without a pause starts and ends.
fn whole_seconds(pictures: [Picture]) -> List<(Int, Int)> {
  first = pictures.first() else return []
  next =
    pictures.find_where(each => decoded(each.header) >= decoded(first.header) + 1s) else return []
  later = whole_seconds(pictures[next..])
  if pictures[next].paused > first.paused { return later }
  [(first.position, pictures[next].position)] + later
}

// How much had been filmed when a key frame was shown. Its lead is left out if a pause may be in
// it.
fn filmed_until(pictures: [Picture], key: Picture) -> Duration {
  (if may_hide_pause(pictures, key) { decoded(key.header) } else { key.header.time }) - key.paused
}

// This goes by the pictures up to the next key frame.
fn may_hide_pause(pictures: [Picture], key: Picture) -> Bool {
  at = pictures.partition_point(each => each.position < key.position)
  reach = key.header.time - decoded(pictures[at - 1].header)
  if reach <= 1s { return false }

  for index in at + 1..pictures.size {
    header = pictures[index].header
    step = decoded(header) - decoded(pictures[index - 1].header)
    if step > 1s { return key.header.decode_lead >= 1s or reach >= step }
    if decoded(header) >= key.header.time { return false }
    if header.kind == :key_frame { break }
  }

  true
}

// A key frame's time, less the pauses that it's shown after.
fn time_without_pauses(
  pictures: [Picture],
  key: Picture,
  next_key: Picture,
  max_lag: Duration,
) -> Duration {
  shown = key.header.time
  later = pictures.filter(each => key.position <= each.position <= next_key.position)
  var paused = key.paused
  for index in 1..later.size {
    (start, end) = (decoded(later[index - 1].header), decoded(later[index].header))
    if end - start > 1s and shown - start >= end - shown and shown - start >= max_lag {
      paused += min(shown, end) - start
    }
  }

  shown - paused
}

// The longest gap between key frames, from the last one that ended before a position.
fn longest_key_frame_gap(pictures: [Picture], since: Int, max_lag: Duration) -> Duration {
  keys = pictures.filter(each => each.header.kind == :key_frame)
  var longest = 0s
  for index in max(1, keys.count(key => key.position < since) - 1)..keys.size {
    start = time_without_pauses(pictures, keys[index - 1], keys[index], max_lag)
    longest = max(longest, filmed_until(pictures, keys[index]) - start)
  }

  longest
}

fn Model.add_to_cycle(edit self, packet: Packet) {
  if edit @cycles.last() is some(cycle) {
    key = cycle.packets[0].header
    if packet.header.kind != :key_frame {
      cycle.packets.push(packet)
    } else if packet.header.decode_lead == key.decode_lead {
      cycle.need = need_if_repeated(cycle.packets, packet.header.time - key.time, @settings)
    }
  }

  if packet.header.kind == :key_frame { @cycles.push(Cycle { packets: [packet], position: @size }) }
}

// Plays a cycle over and over, and counts the bytes for as long as the reserve may need its key
// frame.
fn need_if_repeated(packets: [Packet], period: Duration, settings: Settings) -> Int {
  key_time = packets[0].header.time
  until = key_time + period + settings.reserve + settings.max_lag
  var shift = 0s, need = 0
  while packets.any(each => each.header.time + each.header.duration + shift > key_time) {
    shift -= period
  }

  loop {
    for packet in packets {
      Header { kind, time, duration, .. } = packet.header
      if kind != :sound and decoded(packet.header) + shift >= until { return need }
      is_its_sound = kind == :sound and time + duration + shift > key_time
      if need > 0 or shift >= 0s or is_its_sound { need += packet.bytes.size }
    }

    shift += period
  }
}

fn Model.is_steady(self) -> Bool {
  [first, second, ..] = @cycles else return false
  period = second.packets[0].header.time - first.packets[0].header.time
  for number, cycle in @cycles {
    if number < @cycles.size - 1 and cycle.packets.size != first.packets.size { return false }
    for index, packet in cycle.packets {
      Packet { header, bytes } = first.packets.get(index) else return false
      expected = Header { ..header, time: header.time + period * number }
      if packet.header != expected or packet.bytes.size != bytes.size { return false }
    }
  }

  true
}

// The bytes that the reserve will need, if the camera has been steady for long enough to tell.
fn Model.steady_need(self) -> Int {
  if not @is_steady() { return 0 }
  pictures = @pictures()
  has_filmed_a_second =
    decoded(pictures[pictures.size - 1].header) - decoded(pictures[0].header) >= 1s
  is_over_peak = @size - pictures[0].position > @settings.peak_bytes_per_second
  if has_filmed_a_second or is_over_peak { @cycles[0].need else 0 } else { 0 }
}

// The least that a cycle needs, from the last one that was measured before a position.
fn Model.least_cycle_need(self, since: Int) -> Int {
  var needs = List<Int>()
  for index in 1..@cycles.size - 1 {
    if @cycles[index].need is some(need) and not @cycles[index].is_interrupted {
      if @cycles[index + 1].position < since { needs.clear() }
      needs.push(need)
    }
  }

  needs.min() else @cycles[0].need else 0
}

// The bytes that the reserve will need, going by the last window of whole seconds.
fn Model.forecast(self, window: Duration) -> Int {
  pictures = @pictures()
  seconds = whole_seconds(pictures)
  recent = seconds.last_items(window.round_up(1s).seconds())
  if recent.is_empty() { return 0 }

  (_, since) = seconds.get(seconds.size - recent.size - 1) else (0, 0)
  gap = longest_key_frame_gap(pictures, since, @settings.max_lag)
  overdue = max(0s, gap - @settings.key_frame_interval)
  wanted = (window + overdue).round_up(1s).seconds()
  sizes = recent.map(((start, end)) => end - start)
  by_cycles = min(@least_cycle_need(recent[0].1), (sizes.max() else 0) * wanted)
  max((sizes.sum() * wanted).ceil_div(recent.size), by_cycles)
}

fn Model.room_for_clips(self) -> Int {
  Settings { chunk_count, chunk_size, reserve, key_frame_interval, max_lag, .. } = @settings
  history = @live().map(live => live.end - live.start) else 0s
  is_short = history < reserve and @key_frames().any(time => not @is_live_from(time))
  window = reserve + key_frame_interval + max_lag + max_lag
  forecast = @forecast(window)
  if is_short and forecast == 0 { return 0 }

  live_size = @size - @oldest_live_chunk * chunk_size
  promised = window.round_up(1s).seconds() * @settings.peak_bytes_per_second
  measured = max(forecast, if is_short { live_size } else { @bytes_in_use_by_reserve(window) })
  reserved = max(max(promised, measured), @steady_need()).ceil_div(chunk_size) + 1
  max(0, max(0, chunk_count - reserved - @pinned().size) - @set_aside())
}

fn expect_clips(store: Store, model: Model) {
  clips = store.clips()
  expect clips.map(clip => (clip.number, clip.span))
    == model.kept.map(kept => (kept.number, kept.span))
  for position, clip in clips {
    slices = store.slices(clip)
    expect packets_in(slices) == model.kept[position].recorded.map(each => each.packet)
    for index in -1..=slices.size { expect store.slice(clip, index) == slices.get(index) }
  }
}

fn expect_bookings(store: Store, model: Model) {
  expect store.bookings().map(booking => (booking.number, booking.span))
    == model.waiting.map(waiting => (waiting.number, waiting.span))
  for booking in model.bookings {
    status = store.status(booking)
    if model.kept.find_where(kept => kept.number == booking.number) is some(index) {
      clip = store.clips()[index]
      expect status == if model.kept[index].is_cut_short { :cut_short(clip) } else { :saved(clip) }
    } else if model.waiting.any(waiting => waiting.number == booking.number) {
      expect status is :waiting and store.replay(booking.span.start, booking.span.start) succeeds
    } else {
      expect status is :gone
    }
  }
}

// This camera is a bad one: it bursts, pauses, drops out and repeats itself.
fn next_packet(edit rng: random.Rng, model: Model) -> Packet {
  if rng.below(10) == 0 and model.last_picture() is some(last) {
    return repeat_or_near_miss(edit rng, last.packet)
  }

  kind = [Kind.key_frame, :key_frame, :frame, :frame, :frame, :sound, :sound, :sound][rng.below(8)]
  now = model.pictures_end() else 0s
  previous = if kind == :sound { max(model.last_sound()?.time else 0s, now - 5s) } else { now }
  step = [0, 1, 1, 1, 1, 1, 1, 1, 1, 2, 2, 6][rng.below(12)] * 1s
  decode_lead = if kind == :sound { 0s } else { [0s, 0s, 0s, 1s, 2s][rng.below(5)] }
  duration = (1 + rng.below(3)) * 1s
  size = 1 + rng.below(if rng.below(25) == 0 { 60 } else { 4 })
  Packet {
    header: Header { kind, time: previous + step + decode_lead, duration, decode_lead },
    bytes: List.filled_by(size, _ => u8(rng.below(256))),
  }
}

fn repeat_or_near_miss(edit rng: random.Rng, take packet: Packet) -> Packet {
  match rng.below(10) {
    0 => packet.bytes[rng.below(packet.bytes.size)] ^= 1
    1 => packet.bytes.push(0)
    2 => packet.bytes.truncate(max(1, packet.bytes.size - 1))
    3 => packet.header.duration += 1us
    else => {}
  }

  packet
}

fn mark_in_both(edit store: Store, edit model: Model, from: Duration, to: Duration) {
  span = model.span_for(from, to) else {
    expect store.mark(from, to) fails Unavailable(_)
    return
  }

  recorded = model.footage(span.start, span.end)
  expect packets_in(store.replay(from, to)) == recorded.map(each => each.packet)

  needed = Set.of(recorded.flat_map(each => each.chunks)).difference(model.pinned()).size
  room = model.room_for_clips()
  if needed > room {
    expect store.mark(from, to) fails NoRoom(refusal) and refusal == NoRoom { needed, room }
    expect store.room_for_clips() == room
    return
  }

  clip = store.mark(from, to)
  model.last_number += 1
  expect clip.number == model.last_number and clip.span == span
  model.kept.push(Kept { number: clip.number, span, recorded })
}

fn release_in_both(edit store: Store, edit model: Model, index: Size) {
  store.release(store.clips()[index])
  model.kept.remove(index)
}

// The model takes the new clip from the whole recording, and not from the old clip.
fn trim_in_both(edit store: Store, edit model: Model, index: Size, from: Duration, to: Duration) {
  whole = store.clips()[index]
  if to < from {
    expect store.trim(whole, from, to) fails :backwards
    return
  }

  if not [from, to].all(time => whole.span.start <= time <= whole.span.end) {
    expect store.trim(whole, from, to) fails :outside_clip(span) and span == whole.span
    return
  }

  start = model.key_frames().last_where(time => time <= from) else panic("a clip has a key frame")
  pinned = model.pinned()
  model.kept.remove(index)
  model.last_number += 1
  model.kept.push(Kept {
    number: model.last_number,
    span: Span { start, end: to },
    recorded: model.footage(start, to),
  })

  expect pinned.has_all(model.pinned())
  clip = store.trim(whole, from, to)
  expect store.clips().last() == clip
  expect store.trim(whole, from, to) fails NotSaved(_)
}

fn try_trim(edit store: Store, edit model: Model, edit rng: random.Rng) {
  if model.kept.is_empty() { return }
  index = rng.below(model.kept.size)
  span = model.kept[index].span
  choices = span.length() / 1s + 4
  from = span.start + (rng.below(choices) - 1) * 0.5s
  trim_in_both(edit store, edit model, index, from, span.end - (rng.below(choices) - 1) * 0.5s)
}

// What a booking would have if it were accepted, and how many chunks that would need.
fn Model.quote(self, span: Span) -> (Waiting, Int) {
  Settings { chunk_size, max_lag, peak_bytes_per_second, .. } = @settings
  first = @recorded.first_where(each => {
    Header { kind, time, duration, .. } = each.packet.header
    (kind == :key_frame and time == span.start) or (kind == :sound and time + duration > span.start)
  }) else panic("a booking starts at a key frame")

  now = @pictures_end() else panic("history has a picture")
  seconds = (span.end + max_lag - now).round_up(1s).seconds() + 1
  allowance = (seconds * peak_bytes_per_second).ceil_div(chunk_size)
  waiting = Waiting { number: @last_number + 1, span, first_chunk: first.chunks[0], allowance }
  chunks = if @has_reached(span.end) {
    @footage(span.start, span.end).flat_map(each => each.chunks)
  } else {
    @chunks_from(waiting.first_chunk)
  }

  added = if @has_reached(span.end) { 0 } else { max(0, allowance - @set_aside()) }
  (waiting, Set.of(chunks).difference(@pinned()).size + added)
}

fn book_in_both(edit store: Store, edit model: Model, from: Duration, to: Duration) {
  span = model.span_for(from, min(from, to)) else {
    expect store.book(from, to) fails Unavailable(_)
    return
  }

  (waiting, needed) = model.quote(Span { ..span, end: to })
  room = model.room_for_clips()
  if needed > room {
    expect store.book(from, to) fails NoRoom(refusal) and refusal == NoRoom { needed, room }
    return
  }

  booking = store.book(from, to)
  expect booking.number == waiting.number and booking.span == waiting.span
  model.last_number += 1
  model.bookings.push(booking)
  model.waiting.push(waiting)
  if model.has_reached(to) {
    model.save_booking(model.waiting.size - 1, is_cut_short: false)
  }
}

fn stop_or_cancel_in_both(edit store: Store, edit model: Model, booking: Booking, is_stop: Bool) {
  index = model.waiting.find_where(waiting => waiting.number == booking.number) else {
    expect store.stop(booking) fails NotWaiting(_)
    expect store.cancel(booking) fails NotWaiting(_)
    return
  }

  if is_stop {
    clip = store.stop(booking)
    expect store.status(booking) == :cut_short(clip)
    model.save_booking(index, is_cut_short: true)
  } else {
    store.cancel(booking)
    model.waiting.remove(index)
  }
}

fn try_bookings(edit store: Store, edit model: Model, edit rng: random.Rng) {
  if rng.below(5) > 0 {
    from = (store.live()?.end else 0s) + (1 - rng.below(10)) * 0.5s
    book_in_both(edit store, edit model, from, from + (rng.below(30) - 1) * 0.5s)
  } else if rng.choice(model.bookings.last_items(3)) is some(booking) {
    stop_or_cancel_in_both(edit store, edit model, booking, is_stop: rng.below(2) == 0)
  }
}

test "the store agrees with a plain list of packets" (seed: u32) {
  set_time_limit(120s)
  expect_agreement(seed, has_bad_stamps: each(false, true), has_bookings: false)
}

test "the store agrees with a plain list of packets when clips are booked" (seed: u32) {
  set_time_limit(120s)
  expect_agreement(seed, has_bad_stamps: seed % 2 == 0, has_bookings: true)
}

test "the store agrees with a plain list of packets when clips are booked and trimmed" (seed: u32) {
  set_time_limit(120s)
  expect_agreement(seed, has_bad_stamps: seed % 2 == 0, has_bookings: true, has_trims: true)
}

fn expect_agreement(seed: u32, has_bad_stamps: Bool, has_bookings: Bool, has_trims: Bool = false) {
  var rng = random.new(seed)
  max_lag = (1 + rng.below(4)) * 1s
  settings = Settings {
    chunk_count: 12 + rng.below(if has_bookings { 36 } else { 12 }),
    chunk_size: 2 + rng.below(6),
    reserve: [0s, 2s, 2s, 2s, 4.5s, 7s, 10s][rng.below(7)],
    peak_bytes_per_second: 1,
    max_lag,
    longest_jump: if has_bad_stamps { max_lag * 2 + (1 + rng.below(3)) * 1s } else { none },
  }

  var store = Store.new(settings), model = Model { settings }
  for _ in 0..120 {
    action = rng.below(if has_bookings { 25 } else { 20 })
    if has_trims and rng.below(8) == 0 {
      try_trim(edit store, edit model, edit rng)
    } else if action < 15 {
      var packet = next_packet(edit rng, model)
      if has_bad_stamps and rng.below(10) == 0 { packet.header.time += (rng.below(40) - 10) * 1s }
      if has_bad_stamps and rng.below(30) == 0 { packet.header.duration *= 4 }
      expect offer(edit store, packet) == model.record(packet)
    } else if action < 19 {
      to = (store.live()?.end else 0s) + (1 - rng.below(20)) * 0.5s
      mark_in_both(edit store, edit model, to + (1 - rng.below(10)) * 0.5s, to)
    } else if action > 20 {
      try_bookings(edit store, edit model, edit rng)
    } else if not model.kept.is_empty() {
      release_in_both(edit store, edit model, rng.below(model.kept.size))
    }

    expect store.live() == model.live()
    expect store.room_for_clips() == model.room_for_clips()
    expect_clips(store, model)
    expect_bookings(store, model)
  }

  // No packet that was recorded after a clip was marked should have been in it.
  for kept in model.kept {
    now = model.footage(kept.span.start, kept.span.end)
    expect now.map(each => each.packet) == kept.recorded.map(each => each.packet)
  }
}

fn record_in_both(edit store: Store, edit model: Model, packet: Packet) {
  store.record(packet.header, packet.bytes)
  expect model.record(packet) is :accepted
}

// The volunteer marks all that they can, as soon as the camera has filmed a whole second. If its
// key frames are further apart than was promised, they wait for the second of those.
fn expect_reserve_is_kept(seed: u32, trial: Trial) {
  first_mark = (if trial.key_frame_seconds == 2 { 1s } else { trial.key_frame_seconds * 1s }) / tick
  var rng = random.new(seed)
  chunk_size = 1 + rng.below(30)
  reserve = rng.below(5)
  reserved_chunks = ((reserve + trial.key_frame_seconds + 1 + 1) * 24).ceil_div(chunk_size) + 1
  room = rng.below(reserved_chunks)
  settings = Settings {
    chunk_count: reserved_chunks + room,
    chunk_size,
    reserve: reserve * 1s,
    peak_bytes_per_second: trial.promised_rate,
    key_frame_interval: 2s,
    max_lag: 1s,
  }

  var store = Store.new(settings), model = Model { settings }
  var camera = HardCamera.new(edit rng, trial)
  for now in 0..120 {
    for packet in camera.film(edit rng, now) {
      record_in_both(edit store, edit model, packet)
      if now >= 4 {
        live = store.live() else panic("there's no live history")
        expect store.live_history() >= min(settings.reserve, live.end)
      }
    }

    if now >= first_mark {
      moment = (store.live()?.end else panic("there's no live history")) - rng.below(12) * tick
      mark_in_both(edit store, edit model, moment, moment)
    }

    if rng.below(30) == 0 and not model.kept.is_empty() {
      release_in_both(edit store, edit model, 0)
    }

    if now >= first_mark or (trial.promised_rate == 24 and trial.key_frame_seconds == 2) {
      expect store.room_for_clips() == room - model.pinned().size
    }
  }
}

test "clips never cut live history below the reserve, and get all the rest" (seed: u32) {
  set_time_limit(120s)
  expect_reserve_is_kept(seed, Trial {
    has_b_frames: each(false, true),
    has_pauses: each(false, true),
  })
}

test "clips never cut into the reserve of a camera that's steadily over its peak" (seed: u32) {
  set_time_limit(120s)
  expect_reserve_is_kept(seed, Trial {
    has_b_frames: each(false, true),
    has_pauses: each(false, true),
    promised_rate: 1,
  })
}

test "clips never cut into the reserve if key frames are steadily too far apart" (seed: u32) {
  set_time_limit(120s)
  expect_reserve_is_kept(seed, Trial {
    has_b_frames: each(false, true),
    has_pauses: each(false, true),
    promised_rate: [1, 24][seed % 2],
    key_frame_seconds: 3 + seed % 5,
  })
}

test "after a surge, a release gives back all that the reserve can spare" (seed: u32) {
  set_time_limit(120s)
  var rng = random.new(seed)
  chunk_size = 1 + rng.below(30)
  reserve = 1 + rng.below(4)
  surge = 2 + rng.below(3)
  reserved_chunks = ((reserve + 2 + 1 + 1) * 24 * surge).ceil_div(chunk_size) + 1
  room = rng.below(8)
  settings = Settings {
    chunk_count: reserved_chunks + room,
    chunk_size,
    reserve: reserve * 1s,
    peak_bytes_per_second: 24,
  }

  var store = Store.new(settings), model = Model { settings }
  var camera = HardCamera.new(edit rng, Trial { has_b_frames: seed % 2 == 0, has_pauses: false })

  // Clips fill the store for half a minute, and then the camera is busy for over a window.
  for now in 0..160 + rng.below(8) {
    for packet in camera.film(edit rng, now) {
      size = packet.bytes.size * if now < 120 { 1 } else { surge }
      record_in_both(edit store, edit model, Packet { ..packet, bytes: List.filled(size, u8(1)) })
    }

    if now < 120 and now % 8 == 0 and store.live() is some(live) {
      mark_in_both(edit store, edit model, max(live.start, live.end - 2s), live.end)
    }
  }

  while not model.kept.is_empty() {
    release_in_both(edit store, edit model, rng.below(model.kept.size))
    expect store.room_for_clips() == max(0, room - model.pinned().size)
  }
}
