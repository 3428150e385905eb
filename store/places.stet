// Finds where the bytes of some packets are in the ring's chunks.

import ../proofs/trimming { last_key_frame_is_nearest, plays_when_trimmed, slices_from }
import ./footage {
  Packet, goes_with, is_nearest_start, is_whole, keeps_headers, key_frames_in_order, marks_starts,
  packets_in, plays, unfinished,
}
import ./packet { Header, Slice, Span }
import ./ring { Piece, Ring }
import ./timeline { Entry }

// Where a Slice is kept.
pub data Place { header: Header, piece: Piece, starts_packet: Bool, ends_packet: Bool }

pub fn places_for(entries: [Entry], ring: Ring) -> List<Place> {
  proved require every entry in entries {
    is_within(entry, ring.stream) and entry.position >= ring.start
  }

  claim can_read(result, ring) and is_whole(slices_at(result, ring))
  claim packets_in(slices_at(result, ring)) == entries.map(entry => packet_of(entry, ring.stream))
  claim if every entry in entries { entry.position >= ring.held_start() } { are_held(result, ring) }
  claim if entries.size > 0 { result.size > 0 and result[0].header == entries[0].header }

  var places = List<Place>()
  for index, entry in entries {
    invariant can_read(places, ring) and is_whole(slices_at(places, ring))
    invariant packets_in(slices_at(places, ring))
      == entries[..index].map(each => packet_of(each, ring.stream))
    invariant if every each in entries { each.position >= ring.held_start() } {
      are_held(places, ring)
    }

    invariant if index > 0 {
      places.size > 0 and places[0].header == entries[0].header
    } else {
      places.size == 0
    }

    add_places(edit places, ring, entry)
  }

  places
}

fn add_places(edit places: List<Place>, ring: Ring, entry: Entry) {
  require entry.size > 0
  proved require is_within(entry, ring.stream) and is_whole(slices_at(places, ring))
  claim places.size > old places.size and places[old places.size].header == entry.header
  claim places[..old places.size] == old places
  claim if entry.position >= ring.held_start() { are_held(places[old places.size..], ring) }
  claim can_read(places[old places.size..], ring) and is_whole(slices_at(places, ring))
  claim packets_in(slices_at(places, ring))
    == packets_in(slices_at(old places, ring)) + [packet_of(entry, ring.stream)]

  end = entry.position + entry.size
  var position = entry.position
  while position < end {
    invariant every place in places[old places.size..] { place.header == entry.header }
    invariant entry.position <= position <= end
    invariant if entry.position >= ring.held_start() { are_held(places[old places.size..], ring) }
    invariant can_read(places[old places.size..], ring) and keeps_headers(slices_at(places, ring))
    invariant marks_starts(slices_at(places, ring))
    invariant if position == entry.position {
      places == old places
    } else {
      places.size > old places.size and places[places.size - 1].ends_packet == (position == end)
    }

    invariant if position < end {
      unfinished(slices_at(places, ring)) == ring.stream[entry.position..position]
        and packets_in(slices_at(places, ring)) == packets_in(slices_at(old places, ring))
    } else {
      packets_in(slices_at(places, ring))
        == packets_in(slices_at(old places, ring)) + [packet_of(entry, ring.stream)]
    }

    spec before = slices_at(places, ring)
    piece = ring.first_piece(position, end)
    starts_packet = position == entry.position
    position += piece.end - piece.start
    places.push(Place { header: entry.header, piece, starts_packet, ends_packet: position == end })
    prove slices_at(places, ring)[..before.size] == before
  }
}

// Returns the part of a clip that plays from the key frame for one moment up to another moment. It
// goes by the clip's own headers, since the timeline may have forgotten them.
pub fn places_between(places: [Place], from: Duration, to: Duration) -> List<Place> {
  proved require any key in places { key.header.kind is :key_frame and key.header.time <= from }
  claim never panics
  claim every place in result { places.has(place) }
  claim is_cut_from(result, places, from, to)

  index = places.find_last_where(place => {
    place.header.kind is :key_frame and place.header.time <= from
  }) else panic("a clip starts at a key frame")

  key = places[index].header

  // The key frame has to come first, and some of its sound may be ahead of it.
  places.filter(place => place.header == key)
    + places.filter(place => is_played_with(place.header, key, to))
}

fn is_played_with(header: Header, key: Header, to: Duration) -> Bool {
  claim result == goes_with(header, key, to)

  if header.kind is :sound { return header.end() > key.time and header.time <= to }

  // A frame that's shown before the key frame may need the one before that.
  header.time >= key.time and key.decode_time() < header.decode_time() <= to
}

pub fn chunks_of(places: [Place]) -> List<Size> {
  claim every place in places { result.has(place.piece.chunk) }
  claim every chunk in result {
    any place in places { place.piece.chunk == chunk }
  }

  claim every i in 0..result.size {
    every j in 0..i { result[j] != result[i] }
  }

  // Most places are in the same chunk as the one before, so this leaves little to sort.
  var chunks = List<Size>()
  for place in places {
    if chunks.last() != place.piece.chunk { chunks.push(place.piece.chunk) }
  }

  chunks.sort()
  chunks.dedup()
  chunks
}

// The claims above are written in terms of these.

pub spec fn packet_of(entry: Entry, stream: [u8]) -> Packet {
  bytes = if is_within(entry, stream) {
    stream[entry.position..entry.position + entry.size]
  } else {
    []
  }

  Packet { header: entry.header, bytes }
}

pub spec fn is_within(entry: Entry, stream: [u8]) -> Bool {
  0 <= entry.position < entry.position + entry.size <= stream.size
}

pub spec fn can_read(places: [Place], ring: Ring) -> Bool {
  every place in places { ring.bytes_of(place.piece) is some(bytes) and bytes.size > 0 }
}

pub spec fn are_held(places: [Place], ring: Ring) -> Bool {
  every place in places { ring.is_held(place.piece.chunk) }
}

pub spec fn slices_at(places: [Place], ring: Ring) -> [Slice] {
  places.map(place => Slice {
    header: place.header,
    bytes: ring.bytes_of(place.piece) else [],
    starts_packet: place.starts_packet,
    ends_packet: place.ends_packet,
  })
}

pub spec fn plays_the_same(ring: Ring, before: Ring) -> Bool {
  every places: [Place] { slices_at(places, ring) == slices_at(places, before) }
}

// Changing pins or holds leaves each chunk's bytes as they were, so no clip's slices change.
pub proof fn pins_move_no_bytes(ring: Ring, before: Ring) {
  require every chunk: Int { ring.contents(chunk) == before.contents(chunk) }
  claim plays_the_same(ring, before)
}

pub proof fn reads_the_same(places: [Place], ring: Ring, before: Ring) {
  require can_read(places, before)
  require every place in places { ring.has_kept(place.piece, before) }
  claim can_read(places, ring) and slices_at(places, ring) == slices_at(places, before)
}

// The part has the whole's last key frame for one moment, and what goes with that up to another.
pub spec fn is_cut_from(part: [Place], whole: [Place], from: Duration, to: Duration) -> Bool {
  any index, key in whole {
    key.header.kind is :key_frame
      and key.header.time <= from
      and (every later in whole[index + 1..] {
        later.header.kind is not :key_frame or later.header.time > from
      })
      and part.first()?.header == key.header
      and part
        == whole.filter(place => place.header == key.header)
          + whole.filter(place => goes_with(place.header, key.header, to))
  }
}

pub proof fn plays_when_cut(
  part: [Place],
  whole: [Place],
  from: Duration,
  to: Duration,
  ring: Ring,
  recording: [Packet],
  span: Span,
) {
  require plays(slices_at(whole, ring), recording, span) and key_frames_in_order(recording)
  require is_cut_from(part, whole, from, to) and from <= to <= span.end
  claim part.first() is some(key)
    and is_nearest_start(key.header.time, from, recording)
    and plays(slices_at(part, ring), recording, Span { start: key.header.time, end: to })

  index = whole.find_last_where(place => {
    place.header.kind is :key_frame and place.header.time <= from
  }) else return

  key = whole[index].header
  filters_agree(whole, ring, header => header == key)
  filters_agree(whole, ring, header => goes_with(header, key, to))
  prove slices_at(part, ring) == slices_from(slices_at(whole, ring), key, to)
  plays_when_trimmed(slices_at(whole, ring), recording, span, key, to)
  last_key_frame_is_nearest(slices_at(whole, ring), recording, span, index, from)
}

proof fn filters_agree(places: [Place], ring: Ring, keeps: fn(Header) -> Bool) {
  claim slices_at(places.filter(place => keeps(place.header)), ring)
    == slices_at(places, ring).filter(slice => keeps(slice.header))

  if places.size > 0 { filters_agree(places[..places.size - 1], ring, keeps) }
}
