// An index of the live packets by time, which knows what's needed to play from a given moment.

import ./footage { decoded_at, ends_at, goes_with, plays_before }
import ./packet { Header, Rejected, Span }

// A packet, and where its bytes are in the ring's stream.
pub data Entry { header: Header, position: Int, size: Size }

// Each Deque is in the order of recording, which is also the order of decoding and of position.
pub type Timeline {
  pub readonly max_lag: Duration,
  pub readonly longest_jump: Duration?,
  pictures: Deque<Entry> = Deque(),    // The oldest may have lost their key frame.
  key_frames: Deque<Entry> = Deque(),  // These are in pictures too. Each still has all its sound.
  sounds: Deque<Entry> = Deque(),
  pub readonly last_picture: Header? = none,  // These three outlast their packets' bytes.
  last_key_frame: Header? = none,
  last_sound: Header? = none,
  last_lost_picture: Entry? = none,  // These two are the last that were overwritten.
  last_lost_sound: Entry? = none,
  pub readonly unbroken_since: Duration? = none,  // The first key frame since a picture was missed.
  pub readonly has_lost_history: Bool = false,    // Whether a key frame has ever been given up.

  // A jump is measured from these. With B-frames, the greatest time needn't be a last packet's.
  pub readonly greatest_time: Duration? = none,
  pub readonly last_offered_time: Duration? = none,  // That packet was either added or rejected.

  // Every entry that was ever added, and the position before which they've been forgotten.
  pub readonly added: ProofOnly<List<Entry>> = proof_only([]),
  pub readonly start: ProofOnly<Int> = proof_only(0),
}
  claim in_order(@added)
  claim in_order(@pictures.items()) and in_order(@key_frames.items()) and in_order(@sounds.items())
  claim every entry in @added {
    is_no_later(entry.header, @last_picture, @last_key_frame, @last_sound)
  }

  claim if @last_picture is some(last) {
    any entry in @added { entry.header == last and last.kind is not :sound }
  }

  // The index has only entries that were added and are still live.
  claim every entry in @pictures {
    entry.header.kind is not :sound and @added.has(entry) and entry.position >= @start
  }

  claim every entry in @key_frames {
    entry.header.kind is :key_frame and @added.has(entry) and entry.position >= @start
  }

  claim every entry in @sounds {
    entry.header.kind is :sound and @added.has(entry) and entry.position >= @start
  }

  // It has all of those, apart from key frames that have lost their sound.
  claim every entry in @added {
    if entry.position >= @start {
      if entry.header.kind is :sound { @sounds.has(entry) } else { @pictures.has(entry) }
    }
  }

  claim every entry in @added {
    if entry.header.kind is :key_frame and entry.position >= @start {
      @key_frames.has(entry) or is_heard_from(@last_lost_sound, entry)
    }
  }

  // No lost sound goes on for longer than the last of them.
  claim if @last_lost_sound is some(lost) {
    lost.header.kind is :sound and @added.has(lost) and lost.position < @start
  }

  claim every entry in @added {
    if entry.header.kind is :sound and entry.position < @start {
      @last_lost_sound is some(lost) and ends_at(entry.header) <= ends_at(lost.header)
    }
  }

pub fn Timeline.new(max_lag: Duration, longest_jump: Duration?) -> Timeline {
  Timeline { max_lag, longest_jump }
}

// Says why a packet can't come next, if it can't.
pub fn Timeline.rejection(self, header: Header) -> Rejected? {
  track_rejection = match header.kind {
    :key_frame | :frame => @picture_rejection(header)
    :sound => @sound_rejection(header)
  }

  track_rejection else @jump_rejection(header.time)
}

fn Timeline.picture_rejection(self, header: Header) -> Rejected? {
  if header.duration < 0s or header.decode_lead < 0s { return :bad_timing }
  if @last_picture is some(last) and header.decode_time() <= last.decode_time() {
    return :out_of_order(last)
  }

  if header.kind is :key_frame {
    last = try @last_key_frame
    return if header.time <= last.time { :out_of_order(last) } else { none }
  }

  if @unbroken_since is some(since) and since <= header.time { none } else { :needs_key_frame }
}

fn Timeline.sound_rejection(self, header: Header) -> Rejected? {
  if header.end() <= header.time or header.decode_lead != 0s { return :bad_timing }
  if @longest_jump is some(jump) and header.duration > jump { return :bad_timing }

  // Sounds may overlap, as rounded times often do, but they're searched by their ends too.
  if @last_sound is some(last) and (header.time <= last.time or header.end() < last.end()) {
    return :out_of_order(last)
  }

  // A clip of this moment may have been saved already, and it can't be given more sound.
  if @last_picture is some(picture) and header.time <= picture.decode_time() - @max_lag {
    return :late_sound
  }

  none
}

// One packet can't tell a bad stamp from a pause, so a long jump is believed when the next agrees.
fn Timeline.jump_rejection(self, time: Duration) -> Rejected? {
  jump = try @longest_jump
  greatest = try @greatest_time
  previous = try @last_offered_time
  if time > max(greatest, previous) + jump { :too_far_ahead(greatest) } else { none }
}

// Adds a packet for which there's no rejection.
pub fn Timeline.add(edit self, entry: Entry) {
  proved require @rejection(entry.header) is none and entry.position >= @start
  proved require every earlier in @added { earlier.position < entry.position }
  claim @added == old @added + [entry] and @start == old @start
  claim every moment: Duration {
    if (old self).has_settled(moment) { @has_settled(moment) and decoded_at(entry.header) > moment }
  }

  @added = proof_only(@added + [entry])
  time = entry.header.time
  @greatest_time = max(@greatest_time else time, time)
  @last_offered_time = time
  if entry.header.kind is :sound {
    @sounds.push_back(entry)
    @last_sound = entry.header
    return
  }

  if entry.header.kind is :key_frame {
    @key_frames.push_back(entry)
    @last_key_frame = entry.header
    if @unbroken_since is none { @unbroken_since = time }
  }

  @pictures.push_back(entry)
  @last_picture = entry.header
}

// Notes a packet that was offered and rejected, since the next jump is measured from it too.
pub fn Timeline.note_offer(edit self, time: Duration) { @last_offered_time = time }

// Rejects frames from now until a key frame is added.
pub fn Timeline.wait_for_key_frame(edit self) { @unbroken_since = none }

// Forgets the packets that begin before a position, and the key frames that can't be played without
// them. A picture that has lost its key frame stays, since it shows how busy the camera is.
pub fn Timeline.forget_before(edit self, position: Int) {
  proved require position >= @start
  claim @added == old @added and @start == position and @key_frames_have_sound()

  @start = proof_only(position)
  while @sounds.first() is some(sound) and sound.position < position {
    invariant every entry in @added {
      if entry.header.kind is :sound {
        @sounds.has(entry)
          or (@last_lost_sound is some(lost) and ends_at(entry.header) <= ends_at(lost.header))
      }
    }

    @last_lost_sound = sound
    @sounds.pop_front()
  }

  while @key_frames.first() is some(key)
      and (key.position < position or overlaps(@last_lost_sound, key)) {
    @key_frames.pop_front()
    @has_lost_history = true
  }

  while @pictures.first() is some(picture) and picture.position < position {
    @last_lost_picture = picture
    @pictures.pop_front()
  }
}

fn overlaps(lost_sound: Entry?, key: Entry) -> Bool {
  lost_sound is some(sound) and key.header.time < sound.header.end()
}

// The moments that can be played. It ends where a packet for that moment may still be on its way.
pub fn Timeline.live(self) -> Span? {
  claim if result is some(span) { @has_settled(span.end) }

  start = (try @key_frames.first()).header.time
  pictures_end = (try @last_picture).decode_time()
  silence_end = pictures_end - @max_lag
  sound_end = if @last_sound is some(last) { max(last.time, silence_end) } else { silence_end }
  end = min(pictures_end, sound_end)
  if start <= end { Span { start, end } } else { none }
}

// Returns the last picture that was added, unless it has been forgotten.
pub fn Timeline.last_live_picture(self) -> Entry? {
  claim if result is some(last) {
    @added.has(last) and last.header == @last_picture and last.position >= @start
  }

  claim every entry in @added {
    if entry.header == @last_picture and entry.position >= @start { result == entry }
  }

  @pictures.last()
}

// Returns the latest key frame at or before a moment.
pub fn Timeline.key_frame_for(self, moment: Duration) -> Entry? {
  claim if result is some(key) { key.header.kind is :key_frame and key.header.time <= moment }
  claim if result is some(key) { @key_frames.has(key) }
  claim every other in @key_frames {
    if other.header.time <= moment { result is some(key) and other.header.time <= key.header.time }
  }

  claim if result is some(key) and @key_frames_have_sound() {
    every other in @added {
      if other.header.kind is :key_frame { not key.header.time < other.header.time <= moment }
    }
  }

  @key_frames.get(count_leading(@key_frames, header => header.time <= moment) - 1)
}

// Returns the first position that's needed, either to play the end of live history for as long as
// reserve, or to hold the last window of pictures. The first allows for a camera whose key frames
// are far apart, and the second for one whose next key frame will come at a worse time.
pub fn Timeline.reserve_position(self, reserve: Duration, window: Duration) -> Int? {
  live = try @live()
  key = try @key_frame_for(max(live.start, live.end - reserve))
  since = (try @last_picture).decode_time() - window
  picture = @oldest_known_picture_after(since) else key
  min(picture.position, @first_position_for(key))
}

// Returns the first position that's needed to play from a key frame. Its sound may be ahead of it.
pub fn Timeline.first_position_for(self, key: Entry) -> Int {
  claim if @key_frames.has(key) and @key_frames_have_sound() {
    result >= @start and @plays_from(key.header.time, result)
  }

  sound = @sounds.get(@first_sound_for(key)) else key
  min(key.position, sound.position)
}

fn Timeline.oldest_known_picture_after(self, decode_time: Duration) -> Entry? {
  if @last_lost_picture is some(lost) and lost.header.decode_time() > decode_time { return lost }
  @pictures.get(@first_picture_after(decode_time))
}

fn Timeline.first_picture_after(self, decode_time: Duration) -> Size {
  claim result <= @pictures.size
  claim every i, picture in @pictures {
    (i < result) == (decoded_at(picture.header) <= decode_time)
  }

  count_leading(@pictures, header => header.decode_time() <= decode_time)
}

fn Timeline.first_sound_for(self, key: Entry) -> Size {
  claim result <= @sounds.size
  claim every i, sound in @sounds { (i < result) == (ends_at(sound.header) <= key.header.time) }

  count_leading(@sounds, header => header.end() <= key.header.time)
}

fn Timeline.first_sound_after(self, moment: Duration) -> Size {
  claim result <= @sounds.size
  claim every i, sound in @sounds { (i < result) == (sound.header.time <= moment) }

  count_leading(@sounds, header => header.time <= moment)
}

// Returns the packets that play from a key frame to a moment. That frame comes first, and the
// others follow in the order of decoding, with a picture ahead of a sound that has the same time.
pub fn Timeline.footage(self, key: Entry, to: Duration) -> List<Entry> {
  proved require @key_frames.has(key) and @key_frames_have_sound()
  claim result.size > 0 and result[0] == key
  claim every entry in result { @added.has(entry) and entry.position >= @start }
  claim every entry in result[1..] { goes_with(entry.header, key.header, to) }
  claim every entry in @added {
    if goes_with(entry.header, key.header, to) { result.has(entry) }
  }

  claim in_playing_order(result[1..])
  claim every position: Int {
    if @plays_from(key.header.time, position) {
      every entry in result { entry.position >= position }
    }
  }

  prove @added.has(key) and key.position >= @start and key.header.kind is :key_frame
  prove every entry in @added {
    if goes_with(entry.header, key.header, to) { entry.position >= @start }
  }

  first_picture = @first_picture_after(key.header.decode_time())
  pictures_end = @first_picture_after(to)
  first_sound = @first_sound_for(key)
  sounds_end = @first_sound_after(to)
  var entries: List<Entry> = [key], picture = first_picture, sound = first_sound
  entries.reserve(max(0, pictures_end - picture) + max(0, sounds_end - sound))
  while picture < pictures_end or sound < sounds_end {
    invariant first_picture <= picture and first_sound <= sound
    invariant entries.size > 0 and entries[0] == key
    invariant every entry in entries { @added.has(entry) and entry.position >= @start }
    invariant every entry in entries[1..] { goes_with(entry.header, key.header, to) }
    invariant every i in first_picture..picture {
      i < @pictures.size
        and (@pictures[i].header.time < key.header.time or entries.has(@pictures[i]))
    }

    invariant every i in first_sound..sound { i < @sounds.size and entries.has(@sounds[i]) }
    invariant in_playing_order(entries[1..])
    invariant every entry in entries[1..] {
      if picture < pictures_end { plays_before(entry.header, @pictures[picture].header) }
    }

    invariant every entry in entries[1..] {
      if sound < sounds_end { plays_before(entry.header, @sounds[sound].header) }
    }

    is_sound_next = picture >= pictures_end
      or (sound < sounds_end
        and @sounds[sound].header.time < @pictures[picture].header.decode_time())

    if is_sound_next {
      entries.push(@sounds[sound])
      sound += 1
    } else {
      // A frame that's shown before the key frame may need the one before that.
      if @pictures[picture].header.time >= key.header.time { entries.push(@pictures[picture]) }
      picture += 1
    }
  }

  prove every entry in @pictures {
    if goes_with(entry.header, key.header, to) { entries.has(entry) }
  }

  prove every entry in @sounds {
    if goes_with(entry.header, key.header, to) { entries.has(entry) }
  }

  entries
}

// Counts the entries that pass a test by binary search, so they must all come before those that
// don't.
fn count_leading(entries: Deque<Entry>, passes: fn(Header) -> Bool) -> Size {
  claim result <= entries.size
  claim result == 0 or passes(entries[result - 1].header)
  claim result == entries.size or not passes(entries[result].header)

  var low: Size = 0, high = entries.size
  while low < high {
    // The last entry that passes is somewhere from just before low to just before high.
    invariant low <= high <= entries.size
    invariant low == 0 or passes(entries[low - 1].header)
    invariant high == entries.size or not passes(entries[high].header)

    middle = low + (high - low) / 2
    if passes(entries[middle].header) { low = middle + 1 } else { high = middle }
  }

  low
}

// The claims above are written in terms of these.

pub spec fn Timeline.key_frames_have_sound(self) -> Bool {
  every key in @key_frames { not is_heard_from(@last_lost_sound, key) }
}

pub spec fn Timeline.has_key_frame(self, key: Entry) -> Bool { @key_frames.has(key) }

pub spec fn Timeline.reaches_back_to(self, moment: Duration) -> Bool {
  @key_frames.first() is some(key) and key.header.time <= moment
}

// There's a key frame with this time, and neither it nor its sound is before the position.
pub spec fn Timeline.plays_from(self, time: Duration, position: Int) -> Bool {
  opaque

  (any key in @added {
    key.header.kind is :key_frame and key.header.time == time and key.position >= position
  })
    and every sound in @added {
      if sound.header.kind is :sound and time < ends_at(sound.header) { sound.position >= position }
    }
}

// No packet for this moment or an earlier one can be added any more.
pub spec fn Timeline.has_settled(self, moment: Duration) -> Bool {
  picture = @last_picture else return false
  moment <= decoded_at(picture)
    and (moment <= decoded_at(picture) - @max_lag
      or (@last_sound is some(sound) and moment <= sound.time))
}

spec fn is_heard_from(sound: Entry?, key: Entry) -> Bool {
  sound is some(entry) and key.header.time < ends_at(entry.header)
}

spec fn in_order(entries: [Entry]) -> Bool {
  every j in 0..entries.size {
    every i in 0..j {
      entries[i].position < entries[j].position and may_follow(entries[j].header, entries[i].header)
    }
  }
}

pub spec fn in_playing_order(entries: [Entry]) -> Bool {
  every j in 0..entries.size {
    every i in 0..j { plays_before(entries[i].header, entries[j].header) }
  }
}

// Each track moves forward, and so do the times at which key frames are shown.
spec fn may_follow(later: Header, earlier: Header) -> Bool {
  match (earlier.kind, later.kind) {
    (:sound, :sound) => earlier.time < later.time and ends_at(earlier) <= ends_at(later)
    (:sound, _) | (_, :sound) => true
    (:key_frame, :key_frame) =>
      decoded_at(earlier) < decoded_at(later) and earlier.time < later.time
    else => decoded_at(earlier) < decoded_at(later)
  }
}

// The header's timing is possible, and it's no later than the last of its kind.
spec fn is_no_later(header: Header, picture: Header?, key_frame: Header?, sound: Header?) -> Bool {
  if header.kind is :sound {
    return header.decode_lead == 0s
      and sound is some(last)
      and header.time <= last.time
      and ends_at(header) <= ends_at(last)
  }

  header.decode_lead >= 0s
    and picture is some(last)
    and decoded_at(header) <= decoded_at(last)
    and (header.kind is :frame or (key_frame is some(key) and header.time <= key.time))
}

// A key frame is only given up when it or some of its sound has been overwritten.
pub proof fn keeps_key_frame(timeline: Timeline, key: Entry) {
  require timeline.added.has(key) and key.header.kind is :key_frame
  require key.position >= timeline.start
  require every sound in timeline.added {
    if sound.header.kind is :sound and key.header.time < ends_at(sound.header) {
      sound.position >= timeline.start
    }
  }

  claim timeline.reaches_back_to(key.header.time)
}
