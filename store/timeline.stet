// An index of the live packets by time, which knows what's needed to play from a given moment.

import ./packet { Header, Rejected, Span }

// A packet, and where its bytes are in the ring's stream.
pub data Entry { header: Header, position: Int, size: Size }

// Each Deque is in the order of recording, which is also the order of decoding and of position.
pub type Timeline {
  max_lag: Duration,
  pictures: Deque<Entry> = Deque(),    // The oldest may have lost their key frame.
  key_frames: Deque<Entry> = Deque(),  // These are in pictures too. Each still has all its sound.
  sounds: Deque<Entry> = Deque(),
  last_picture: Header? = none,  // These three outlast their packets' bytes.
  last_key_frame: Header? = none,
  last_sound: Header? = none,
  last_lost_picture: Entry? = none,  // The last picture that was overwritten.
  sound_lost_until: Duration? = none,  // The end of the last sound that was overwritten.
  unbroken_since: Duration? = none,  // The first key frame since a picture was last missed.
  pub readonly has_lost_history: Bool = false,  // Whether a key frame has ever been given up.
}
  claim every key in @key_frames { key.header.kind is :key_frame }

pub fn Timeline.new(max_lag: Duration) -> Timeline { Timeline { max_lag } }

// Says why a packet can't come next, if it can't.
pub fn Timeline.rejection(self, header: Header) -> Rejected? {
  match header.kind {
    :key_frame | :frame => @picture_rejection(header)
    :sound => @sound_rejection(header)
  }
}

fn Timeline.picture_rejection(self, header: Header) -> Rejected? {
  if header.duration < 0s or header.decode_lead < 0s { return :bad_timing }
  if @last_picture is some(last) and header.decode_time() <= last.decode_time() {
    return :out_of_order(last)
  }

  if header.kind is :key_frame {
    last = try @last_key_frame
    return if header.time <= last.time { :out_of_order(last) } else { none }
  }

  if @unbroken_since is some(since) and since <= header.time { none } else { :needs_key_frame }
}

fn Timeline.sound_rejection(self, header: Header) -> Rejected? {
  if header.end() <= header.time or header.decode_lead != 0s { return :bad_timing }

  // Sounds may overlap, as rounded times often do, but they're searched by their ends too.
  if @last_sound is some(last) and (header.time <= last.time or header.end() < last.end()) {
    return :out_of_order(last)
  }

  // A clip of this moment may have been saved already, and it can't be given more sound.
  if @last_picture is some(picture) and header.time <= picture.decode_time() - @max_lag {
    return :late_sound
  }

  none
}

// Adds a packet for which there's no rejection.
pub fn Timeline.add(edit self, entry: Entry) {
  if entry.header.kind is :sound {
    @sounds.push_back(entry)
    @last_sound = entry.header
    return
  }

  if entry.header.kind is :key_frame {
    @key_frames.push_back(entry)
    @last_key_frame = entry.header
    if @unbroken_since is none { @unbroken_since = entry.header.time }
  }

  @pictures.push_back(entry)
  @last_picture = entry.header
}

// Notes that a packet was rejected. A frame that couldn't have been shown is no further loss.
pub fn Timeline.skip(edit self, header: Header, reason: Rejected) {
  if header.kind is not :sound and reason is not :needs_key_frame { @unbroken_since = none }
}

// Forgets the packets that begin before a position, and the key frames that can't be played without
// them. A picture that has lost its key frame stays, since it shows how busy the camera is.
pub fn Timeline.forget_before(edit self, position: Int) {
  while @sounds.first() is some(sound) and sound.position < position {
    @sound_lost_until = sound.header.end()
    @sounds.pop_front()
  }

  while @key_frames.first() is some(key) and (key.position < position or @has_lost_sound(key)) {
    @key_frames.pop_front()
    @has_lost_history = true
  }

  while @pictures.first() is some(picture) and picture.position < position {
    @last_lost_picture = picture
    @pictures.pop_front()
  }
}

fn Timeline.has_lost_sound(self, key: Entry) -> Bool {
  @sound_lost_until is some(until) and key.header.time < until
}

// The moments that can be played. It ends where a packet for that moment may still be on its way.
pub fn Timeline.live(self) -> Span? {
  start = (try @key_frames.first()).header.time
  pictures_end = (try @last_picture).decode_time()
  silence_end = pictures_end - @max_lag
  sound_end = if @last_sound is some(last) { max(last.time, silence_end) } else { silence_end }
  end = min(pictures_end, sound_end)
  if start <= end { Span { start, end } } else { none }
}

// Returns the latest key frame at or before a moment.
pub fn Timeline.key_frame_for(self, moment: Duration) -> Entry? {
  claim if result is some(key) { key.header.kind is :key_frame and key.header.time <= moment }

  @key_frames.get(count_leading(@key_frames, header => header.time <= moment) - 1)
}

// Returns the first position that's needed, either to play the end of live history for as long as
// reserve, or to hold the last window of pictures. The first allows for a camera whose key frames
// are far apart, and the second for one whose next key frame will come at a worse time.
pub fn Timeline.reserve_position(self, reserve: Duration, window: Duration) -> Int? {
  live = try @live()
  key = try @key_frame_for(max(live.start, live.end - reserve))
  since = (try @last_picture).decode_time() - window
  picture = @oldest_known_picture_after(since) else key
  sound = @sounds.get(@first_sound_for(key)) else key
  min(key.position, min(picture.position, sound.position))
}

fn Timeline.oldest_known_picture_after(self, decode_time: Duration) -> Entry? {
  if @last_lost_picture is some(lost) and lost.header.decode_time() > decode_time { return lost }
  @pictures.get(@first_picture_after(decode_time))
}

fn Timeline.first_picture_after(self, decode_time: Duration) -> Size {
  count_leading(@pictures, header => header.decode_time() <= decode_time)
}

fn Timeline.first_sound_for(self, key: Entry) -> Size {
  count_leading(@sounds, header => header.end() <= key.header.time)
}

// Visits the other packets that play from a key frame to a moment, in the order of decoding, with a
// picture ahead of a sound that has the same time.
pub fn Timeline.each_entry_after(self, key: Entry, to: Duration, visit: fn(Entry)) {
  var sound = @first_sound_for(key)
  sounds_end = count_leading(@sounds, header => header.time <= to)
  for index in @first_picture_after(key.header.decode_time())..@first_picture_after(to) {
    picture = @pictures[index]

    // A frame that's shown before the key frame may need the one before that.
    if picture.header.time < key.header.time { continue }
    while sound < sounds_end and @sounds[sound].header.time < picture.header.decode_time() {
      visit(@sounds[sound])
      sound += 1
    }

    visit(picture)
  }

  for index in sound..sounds_end { visit(@sounds[index]) }
}

// Counts the entries that pass a test by binary search, so they must all come before those that
// don't.
fn count_leading(entries: Deque<Entry>, passes: fn(Header) -> Bool) -> Size {
  var low: Size = 0, high = entries.size
  while low < high {
    middle = low + (high - low) / 2
    if passes(entries[middle].header) { low = middle + 1 } else { high = middle }
  }

  low
}
