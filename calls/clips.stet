// Marking, playing, trimming and releasing clips.

part of sideline

// Refers to a saved clip in the store that made it. Its span starts at its key frame, and its
// number counts the marks, bookings and trims that the store has accepted, from 1.
pub type Clip { pub readonly number: Int, pub readonly span: Span }

Clip is Equal

// The clip has one pin on each of these chunks, which are those that its places are in.
type Saved { places: List<Place>, chunks: List<Size> }
  claim every place in @places { @chunks.has(place.piece.chunk) }
  claim every chunk in @chunks {
    any place in @places { place.piece.chunk == chunk }
  }
  claim every i in 0..@chunks.size {
    every j in 0..i { @chunks[j] != @chunks[i] }
  }

fn Saved.new(take places: List<Place>) -> Saved {
  chunks = chunks_of(places)
  Saved { places, chunks }
}

// Saves the footage that replay would return, by pinning its chunks, until the clip is released. A
// refusal changes nothing.
pub fn Store.mark(edit self, from: Duration, to: Duration) -> Clip fails Unavailable | NoRoom {
  claim if succeeds { result.span.start <= from <= to and result.span.end == to }
  claim if succeeds { is_nearest_start(result.span.start, from, @recording()) }
  claim (fails Unavailable(_)) == not (old self).is_live(from, to)
  claim if succeeds { @saved.has(result) and not (old @saved).has(result) }
  claim if succeeds {
    if @slice(result, 0) returns found {
      found is some(first)
        and first.header.kind is :key_frame
        and first.header.time == result.span.start
    }
  }

  claim if succeeds {
    old @ring.unpinned - @ring.unpinned <= (old self).room_for_clips()
  }

  claim if fails { identical(self, old self) }
  claim @recording() == (old self).recording()
  claim every clip: Clip { @has_kept(clip, old self) }

  contents = Saved.new(@locate(from, to))
  needed = contents.chunks.count(chunk => not @ring.is_pinned(chunk))
  room = @room_for_clips()
  if needed > room { fail NoRoom { needed, room } }

  @last_number += 1
  save_clip(edit @saved, edit @ring, @last_number, contents, end: to)
}

// Pins a clip's chunks and saves it. This takes just the fields that it changes, since a booking
// that's being saved still waits, and the store's claims don't hold until it's removed. It's
// inline so that each caller's proof sees these steps.
inline fn save_clip(
  edit saved: Map<Clip, Saved>,
  edit ring: Ring,
  number: Int,
  take contents: Saved,
  end: Duration,
) -> Clip {
  ring.pin_all(contents.chunks)
  proof pins_move_no_bytes(ring, old ring)
  clip = Clip { number, span: Span { start: contents.places[0].header.time, end } }
  saved[clip] = contents
  clip
}

// Lets recording have a clip's chunks, apart from those that other clips or bookings share.
pub fn Store.release(edit self, clip: Clip) fails NotSaved {
  claim never panics
  claim fails == not (old @saved).has(clip) and not @saved.has(clip)
  claim every other: Clip { other == clip or @has_kept(other, old self) }
  claim every other, _ in @saved { (old @saved).has(other) }
  claim every chunk: Size {
    @ring.is_unpinned(chunk) or not (old @ring).is_unpinned(chunk)
  }

  claim @recording() == (old self).recording()

  saved = @saved.swap_remove(clip) else fail NotSaved { number: clip.number }
  prove every chunk in saved.chunks { @ring.pins(chunk) > 0 }
  @ring.unpin_all(saved.chunks)
  proof pins_move_no_bytes(@ring, old @ring)
}

// Replaces a clip with a new one, from the key frame for one of its moments up to another. That
// needs no room, and the footage needn't be live. A refusal changes nothing.
pub fn Store.trim(edit self, clip: Clip, from: Duration, to: Duration) -> Clip
    fails NotSaved | BadTrim {
  claim never panics except [out_of_numbers]
  claim if not (old @saved).has(clip) {
    fails NotSaved(_)
  } else if to < from {
    fails :backwards
  } else if clip.span.start <= from and to <= clip.span.end {
    succeeds
  } else {
    fails :outside_clip(span) and span == clip.span
  }

  claim if fails { identical(self, old self) }
  claim if succeeds {
    is_nearest_start(result.span.start, from, @recording()) and result.span.end == to
  }

  // The new clip takes the old one's place, and nothing else is touched.
  claim if succeeds { result.number == old @last_number + 1 }
  claim if succeeds {
    every other: Clip {
      @saved.has(other) == (other == result or (other != clip and (old @saved).has(other)))
    }
  }

  claim if succeeds {
    every booking: Booking { booking.number != clip.number or @status(booking) is :gone }
  }

  claim every other: Clip { other == clip or @has_kept(other, old self) }
  claim identical(@waiting, old @waiting)
  claim @recording() == (old self).recording() and @live() == (old self).live()

  // It never pins a chunk that wasn't pinned before.
  claim every chunk: Size {
    @ring.is_unpinned(chunk) or not (old @ring).is_unpinned(chunk)
  }

  whole = @places_of(clip)
  if to < from { fail BadTrim.backwards }
  if from < clip.span.start or to > clip.span.end { fail BadTrim.outside_clip(clip.span) }

  proof has_first_key_frame(slices_at(whole, @ring), @recording(), clip.span)
  contents = Saved.new(places_between(whole, from, to))
  prove key_frames_in_order(@recording())
  proof plays_when_cut(contents.places, whole, from, to, @ring, @recording(), clip.span)
  prove every place in whole { @ring.pins(place.piece.chunk) > 0 }
  prove every chunk in contents.chunks { 0 < @ring.pins(chunk) <= Size.max_items() }

  // The new clip's pins go on first, or chunks that are no longer live would become spare.
  @last_number = @last_number.checked_add(1) else out_of_numbers()
  trimmed = save_clip(edit @saved, edit @ring, @last_number, contents, end: to)
  prove @ring.unpinned == old @ring.unpinned
  @release(clip)
  trimmed
}

// This has a name so that trim can claim that it's the only way to panic.
fn out_of_numbers() -> never { panic("every clip number has been used") }

// The saved clips, in order of number.
pub fn Store.clips(self) -> List<Clip> { @saved.keys().sorted_by(clip => clip.number) }

// Returns a clip's footage, in the same order as replay does.
pub fn Store.slices(self, clip: Clip) -> List<Slice> fails NotSaved {
  claim never panics
  claim fails == not @saved.has(clip)
  claim if succeeds { plays(result, @recording(), clip.span) }

  @places_of(clip).map(place => @slice_at(place))
}

// Returns one of those slices, or none if there's no such index. Slices borrow from the store, so a
// player that takes turns with the recorder keeps an index and calls this.
pub fn Store.slice(self, clip: Clip, index: Int) -> Slice? fails NotSaved {
  claim never panics
  claim fails == not @saved.has(clip)
  claim if @slices(clip) returns all { succeeds and result == all.get(index) }

  @slice_at(try @places_of(clip).get(index))
}

fn Store.places_of(self, clip: Clip) -> [Place] fails NotSaved {
  from self

  saved = @saved.get(clip) else fail NotSaved { number: clip.number }
  saved.places
}
