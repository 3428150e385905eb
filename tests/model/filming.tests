// The model's sums for how much was filmed, leaving out pauses.

import sideline { Header }
import ../support/packets { decoded }
import ./model { Recorded }

// Paused is the length of all the pauses before the picture.
pub data Picture { header: Header, position: Int, paused: Duration }

pub fn pictures_in(recorded: [Recorded]) -> List<Picture> {
  var pictures = List<Picture>(), paused = 0s
  for each in recorded {
    header = each.packet.header
    if header.kind == :sound { continue }
    step = decoded(header) - decoded(pictures.last()?.header else header)
    if step > 1s { paused += step }
    pictures.push(Picture { header, position: each.position, paused })
  }

  pictures
}

// The positions at which each whole second without a pause starts and ends.
pub fn whole_seconds(pictures: [Picture]) -> List<(Int, Int)> {
  first = pictures.first() else return []
  next =
    pictures.find_where(each => decoded(each.header) >= decoded(first.header) + 1s) else return []
  later = whole_seconds(pictures[next..])
  if pictures[next].paused > first.paused { return later }
  [(first.position, pictures[next].position)] + later
}

// How much had been filmed when a key frame was shown. Its lead is left out if a pause may be in
// it.
fn filmed_until(pictures: [Picture], key: Picture) -> Duration {
  (if may_hide_pause(pictures, key) { decoded(key.header) } else { key.header.time }) - key.paused
}

// This goes by the pictures up to the next key frame.
fn may_hide_pause(pictures: [Picture], key: Picture) -> Bool {
  at = pictures.partition_point(each => each.position < key.position)
  reach = key.header.time - decoded(pictures[at - 1].header)
  if reach <= 1s { return false }

  for index in at + 1..pictures.size {
    header = pictures[index].header
    step = decoded(header) - decoded(pictures[index - 1].header)
    if step > 1s { return key.header.decode_lead >= 1s or reach >= step }
    if decoded(header) >= key.header.time { return false }
    if header.kind == :key_frame { break }
  }

  true
}

// A key frame's time, less the pauses that it's shown after.
fn time_without_pauses(
  pictures: [Picture],
  key: Picture,
  next_key: Picture,
  max_lag: Duration,
) -> Duration {
  shown = key.header.time
  later = pictures.filter(each => key.position <= each.position <= next_key.position)
  var paused = key.paused
  for index in 1..later.size {
    (start, end) = (decoded(later[index - 1].header), decoded(later[index].header))
    if end - start > 1s and shown - start >= end - shown and shown - start >= max_lag {
      paused += min(shown, end) - start
    }
  }

  shown - paused
}

// The longest gap between key frames, from the last one that ended before a position.
pub fn longest_key_frame_gap(pictures: [Picture], since: Int, max_lag: Duration) -> Duration {
  keys = pictures.filter(each => each.header.kind == :key_frame)
  var longest = 0s
  for index in max(1, keys.count(key => key.position < since) - 1)..keys.size {
    start = time_without_pauses(pictures, keys[index - 1], keys[index], max_lag)
    longest = max(longest, filmed_until(pictures, keys[index]) - start)
  }

  longest
}
