// A store that's small enough to count its chunks by hand, and packets whose bytes name them.

import sideline { Header, Kind, Settings, Store }

pub fn at(kind: Kind, seconds: Int) -> Header { Header { kind, time: seconds * 1s, duration: 1s } }

// The reserve takes 8 chunks: 2 for its own seconds, 3 for a key frame, 2 for lag and 1 being
// filled.
pub fn small(chunk_count: Int) -> Settings {
  Settings {
    chunk_count,
    chunk_size: 8,
    reserve: 2s,
    peak_bytes_per_second: 8,
    key_frame_interval: 3s,
  }
}

// Each second has a picture and a sound of four bytes each, which fill one of small's chunks.
pub fn film(edit store: Store, from: Int, to: Int, key_frame_seconds: Int = 3) {
  for second in from..=to {
    number = second.zero_pad(3)
    if second % key_frame_seconds == 0 {
      store.record(at(:key_frame, second), "K{number}")
    } else {
      store.record(at(:frame, second), "f{number}")
    }

    store.record(at(:sound, second), "s{number}")
  }
}

// Records pictures that are decoded a second apart. A name's number is the second that it's shown.
pub fn film_reordered(edit store: Store, first_decoded: Int, names: [Str]) {
  for index, name in names {
    second = name[1..].to_int() else panic("a name ends with a number")
    kind = if name.starts_with("K") { Kind.key_frame } else { :frame }
    store.record(
      Header { ..at(kind, second), decode_lead: (second - first_decoded - index) * 1s },
      name,
    )
  }
}
