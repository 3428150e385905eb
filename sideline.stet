// A rolling store of match footage, in which clips are kept in place while recording continues.
//
// Recording copies a packet's bytes once, into a circle of chunks. Playing lends them out from
// there. README.md has an example.

pub module

part bookings, calls/room, calls/each_packet, calls/failures, calls/terms
part proofs/waiting, proofs/reserve

import ./proofs/trimming { has_first_key_frame }
import ./store/camera { has_kept_to_peak, has_key_frame, keeps_peak, keeps_to, size_of }
import ./store/footage {
  is_footage, is_nearest_start, is_run_from, key_frames_in_order, packets_come_in_order, packets_in,
  plays, run_is_recorded, still_plays, unfinished,
}
import ./store/meter { Meter }
import ./store/packet
import ./store/places {
  Place, are_held, can_read, chunks_of, is_within, packet_of, places_between, places_for,
  plays_when_cut, reads_the_same, slices_at,
}
import ./store/ring { Ring }
import ./store/settings as config
import ./store/timeline { Entry, Timeline, keeps_key_frame }

pub type Settings = config.Settings
pub type BadSettings = config.BadSettings
pub type Kind = packet.Kind
pub type Header = packet.Header
pub type Slice = packet.Slice
pub type Span = packet.Span
pub type Rejected = packet.Rejected
pub type Packet = footage.Packet  // Only claims use this.

// Refers to a saved clip in the store that made it. Its span starts at its key frame, and its
// number counts the marks, bookings and trims that the store has accepted, from 1.
pub type Clip { pub readonly number: Int, pub readonly span: Span }

Clip is Equal

// The clip has one pin on each of these chunks, which are those that its places are in.
type Saved { places: List<Place>, chunks: List<Size> }
  claim every place in @places { @chunks.has(place.piece.chunk) }
  claim every chunk in @chunks {
    any place in @places { place.piece.chunk == chunk }
  }
  claim every i in 0..@chunks.size {
    every j in 0..i { @chunks[j] != @chunks[i] }
  }

// It's unique so that gigabytes are never copied by accident.
pub unique type Store {
  settings: Settings,
  reserved_chunks: Size,
  ring: Ring,
  timeline: Timeline,
  meter: Meter,
  saved: Map<Clip, Saved> = Map(),
  waiting: Map<Booking, Hold> = Map(),
  last_number: Int = 0,
}
  // Clips and bookings never have the chunks that the reserve needs, even with what's set aside.
  claim @ring.unpinned >= @reserved_chunks >= 1
  claim every _, hold in @waiting {
    @ring.unpinned - (hold.allowance_end - @ring.opened) >= @reserved_chunks
  }

  // A chunk has a pin for each clip that has it.
  claim every chunk: Size {
    @ring.pins(chunk) == @saved.values().count(saved => saved.chunks.has(chunk))
  }

  // The ring holds just the chunks that waiting bookings need, with all their footage so far.
  claim holds_just(@waiting, @ring)
  claim every booking, hold in @waiting {
    @timeline.plays_from(booking.span.start, hold.first_chunk * @ring.chunk_size)
      and @timeline.has_settled(booking.span.start)
      and booking.span.start <= booking.span.end
  }

  claim every booking, hold in @waiting {
    any picture in @timeline.added { allows_for(hold, picture, booking.span.end, @settings) }
  }

  // No booking is left waiting once its end is live.
  claim every pub method {
    if (old self).has_saved_all_it_can() { @has_saved_all_it_can() }
  }

  // No number is used twice.
  claim every clip, _ in @saved {
    clip.number <= @last_number
      and (every other, _ in @saved { other == clip or other.number != clip.number })
      and every booking, _ in @waiting { booking.number != clip.number }
  }

  claim every booking, _ in @waiting {
    booking.number <= @last_number
      and every other, _ in @waiting { other == booking or other.number != booking.number }
  }

  // The index is of the ring's stream, and is up to date.
  claim @timeline.start == @ring.start and @timeline.key_frames_have_sound()
  claim every entry in @timeline.added { is_within(entry, @ring.stream) }

  claim every i, entry in @timeline.added {
    entry.position + @timeline.added[i..].sum(later => later.size) == @ring.end
  }

  claim match @timeline.greatest_time {
    some(greatest) => @is_greatest_time(greatest)
    none => @recording().size == 0
  }

  // The ring has lost nothing, or it still has as many bytes as the reserve can need.
  claim @ring.start == 0 or @ring.end - @ring.start >= (@reserved_chunks - 1) * @ring.chunk_size
  claim config.holds_reserve(@reserved_chunks, @settings)
  claim @ring.chunk_size == @settings.chunk_size and @timeline.max_lag == @settings.max_lag
  claim @timeline.longest_jump == @settings.longest_jump
  claim config.has_safe_jump(@settings)
  claim every method { @settings == old @settings }
  claim every method except [record, append] {
    @awaits_key_frame() == (old self).awaits_key_frame()
  }

  claim every method except [record, append] {
    @last_offered_time() == (old self).last_offered_time()
  }

  // Each clip has all the footage of its span, and there's no more of that to come.
  claim every clip, saved in @saved {
    can_read(saved.places, @ring) and @timeline.has_settled(clip.span.end)
  }

  claim every clip, saved in @saved {
    plays(slices_at(saved.places, @ring), @recording(), clip.span)
  }

pub fn Store.new(settings: Settings) -> Store fails BadSettings {
  claim if succeeds { result.settings == settings and result.recording().size == 0 }
  claim if succeeds { result.has_saved_all_it_can() }
  claim if succeeds {
    result.awaits_key_frame() and result.last_offered_time() is none
  }

  reserved_chunks = settings.reserved_chunks()
  Store {
    settings,
    reserved_chunks,
    ring: Ring.new(settings.chunk_size, settings.chunk_count),
    timeline: Timeline.new(settings.max_lag, settings.longest_jump),
    meter: Meter.new(settings),
  }
}

// Records a packet, in place of the oldest live footage if there's no other room. After a picture
// has been rejected, so are the frames that may depend on it, up to the next key frame, unless it
// only repeats the last one that was accepted. It also saves each booking whose end becomes live,
// and first cuts them all short if they have no room for the packet.
pub fn Store.record(edit self, header: Header, bytes: [u8]) fails Rejected {
  claim @recording()
    == (old self).recording() + if succeeds { [Packet { header, bytes }] } else { [] }
  claim every clip: Clip { @has_kept(clip, old self) }

  // A waiting booking is never lost, and is only cut short if the camera has exceeded its peak.
  claim every booking, _ in old @waiting {
    @is_waiting(booking) or @is_saved_whole(booking) or @saved.has((old self).clip_so_far(booking))
  }

  claim if @camera_has_kept_to_peak() {
    (old self).camera_has_kept_to_peak()
      and every booking, _ in old @waiting { @is_waiting(booking) or @is_saved_whole(booking) }
  }

  // A repeat is rejected, and changes nothing about what can follow, but for the test of a jump.
  spec is_repeat = (old self).is_live_repeat(Packet { header, bytes })

  claim if is_repeat {
    fails and @awaits_key_frame() == (old self).awaits_key_frame()
  }

  claim every next: Header, size: Size {
    if is_repeat and not @is_too_far_ahead(next.time) {
      @would_accept(next, size) == (old self).would_accept(next, size)
    }
  }

  // Whatever any other key frame is rejected for, no frame gets in until another key frame has.
  claim if header.kind is :key_frame {
    is_repeat or @awaits_key_frame() == fails
  } else if (old self).awaits_key_frame() {
    @awaits_key_frame() and (fails or header.kind is :sound)
  }

  // The same goes for any other frame, unless it's empty or couldn't have been shown.
  claim if header.kind is :frame and fails and not is_repeat {
    @awaits_key_frame() or (fails :empty) or (fails :needs_key_frame)
  }

  // A packet that's too far ahead never gets in, and no other is rejected for that.
  spec is_stray = (old self).is_too_far_ahead(header.time)

  claim @last_offered_time() == header.time
  claim if is_stray { fails }
  claim if fails :too_far_ahead(greatest) {
    is_stray and @is_greatest_time(greatest) and (header.kind is :sound or @awaits_key_frame())
  }

  // Nor does a sound that lasts longer than the longest jump.
  claim if header.kind is :sound and @settings.longest_jump is some(jump) {
    header.duration <= jump or fails
  }

  // A good packet that follows another is never taken for a stray, however many were rejected.
  claim if (old self).last_offered_time() is some(previous) {
    if camera.may_send_next(@settings, previous, header.time) { not is_stray }
  }

  // A stray costs no footage, and what could have come next still can, unless that depends on it.
  claim if fails { @live() == (old self).live() }
  claim succeeds == (old self).would_accept(header, bytes.size)
  claim every next: Header, size: Size {
    if is_stray and (old self).would_accept(next, size) {
      @would_accept(next, size) or (next.kind is :frame and header.kind is not :sound)
    }
  }

  if @rejection(header, bytes.size) is some(reason) {
    match @cost_of_rejecting(header, bytes, reason) {
      :nothing => {}
      :leading_frame => @meter.add_leading_frame(header, bytes.size)
      :lost_picture => {
        @timeline.wait_for_key_frame()
        @meter.note_lost_picture()
      }
    }

    @timeline.note_offer(header.time)
    fail reason
  }

  proof next_packet_is_allowed_for(self, Packet { header, bytes })
  @make_way_for(bytes.size)
  @append(header, bytes)
  @save_finished_bookings()
}

fn Store.append(edit self, header: Header, bytes: [u8]) {
  proved require bytes.size > 0 and @timeline.rejection(header) is none and @can_hold(bytes.size)
  claim @recording() == (old self).recording() + [Packet { header, bytes }]
  claim every clip: Clip { @has_kept(clip, old self) }
  claim @last_offered_time() == header.time
  claim @awaits_key_frame() == ((old self).awaits_key_frame() and header.kind is not :key_frame)

  @timeline.add(Entry { header, position: @ring.end, size: bytes.size })

  // The ring tests this, and can't find it false.
  prove @ring.held == 0 or @ring.chunks_to_open(bytes.size) <= @ring.unpinned
  @ring.append(bytes)
  @timeline.forget_before(@ring.start)
  @meter.add(header, bytes.size)

  spec recorded = Packet { header, bytes }
  prove @recording() == (old self).recording() + [recorded]
  prove every _, saved in @saved {
    every place in saved.places { (old @ring).pins(place.piece.chunk) > 0 }
  }

  prove every _, saved in @saved {
    every place in saved.places { @ring.has_kept(place.piece, old @ring) }
  }

  prove every clip, saved in @saved {
    can_read(saved.places, @ring) and plays(slices_at(saved.places, @ring), @recording(), clip.span)
  } by {
    reads_the_same(saved.places, @ring, old @ring)
    still_plays(slices_at(saved.places, @ring), (old self).recording(), clip.span, recorded)
  }
}

fn Store.rejection(self, header: Header, size: Size) -> Rejected? {
  claim if @is_too_far_ahead(header.time) { result is not none }

  // Empty packets would fill the index, since they never push older ones out.
  if size == 0 { return :empty }

  limit = @ring.largest_append()
  if size > limit { :too_large(limit) } else { @timeline.rejection(header) }
}

// What a rejected packet costs, apart from itself.
type Cost =
  | nothing
  | leading_frame  // No frame needs it, but the camera would seem quieter if it weren't counted.
  | lost_picture   // The frames up to the next key frame may need it, so they're lost too.

fn Store.cost_of_rejecting(self, header: Header, bytes: [u8], reason: Rejected) -> Cost {
  match (header.kind, reason) {
    (:sound, _) | (:frame, :empty) => :nothing

    // Either frames are waiting already, or this one is shown before the key frame that ended that.
    (:frame, :needs_key_frame) if @timeline.unbroken_since is none => :nothing
    (:frame, :needs_key_frame) => :leading_frame
    else => if @repeats_last_picture(header, bytes) { :nothing } else { :lost_picture }
  }
}

// Once any of that picture has been overwritten, there's nothing to compare with.
fn Store.repeats_last_picture(self, header: Header, bytes: [u8]) -> Bool {
  claim result == @is_live_repeat(Packet { header, bytes })

  last = @timeline.last_live_picture() else return false
  last.header == header and last.size == bytes.size and @ring.has_at(last.position, bytes)
}

// The moments that can be replayed: from the oldest key frame that still has its sound, to the
// latest moment for which both pictures and sound are in.
pub fn Store.live(self) -> Span? {
  // History keeps up with the pictures.
  claim if result is some(live) {
    every packet in @recording() {
      packet.header.kind is :sound
        or footage.decoded_at(packet.header) - @settings.max_lag <= live.end
    }
  }

  @timeline.live()
}

// How much live history remains. Its float_seconds() is the number to put on the screen.
pub fn Store.live_history(self) -> Duration {
  claim never panics
  claim if @live() is some(live) { @is_live(live.end - result, live.end) } else { result == 0s }
  claim if @live() is some(live) { result == live.end - live.start }

  @live()?.length() else 0s
}

// The reserve is kept. While the camera keeps to its settings, whatever clips are saved, live
// history is as long as the reserve, or else it still goes back to the first key frame. There's
// none only while that frame waits for its sound.
pub proof fn reserve_is_kept(store: Store, clock: [Int]) {
  require keeps_to(store.settings, store.recording(), clock)
  claim every packet in store.recording() {
    if packet.header.kind is :key_frame {
      match store.live() {
        some(live) =>
          store.live_history() >= store.settings.reserve or live.start <= packet.header.time
        none =>
          packet.header.time.micros() > clock[clock.size - 1] - store.settings.max_lag.micros()
      }
    }
  } by {
    history_is_long_enough(store, clock, packet)
  }
}

// Returns the live footage from the key frame for one moment up to another moment, and pins
// nothing. That frame comes first, and the other pictures and the sound follow in the order of
// decoding.
pub fn Store.replay(self, from: Duration, to: Duration) -> List<Slice> fails Unavailable {
  claim never panics
  claim succeeds == @is_live(from, to)
  claim if succeeds {
    result.first() is some(key)
      and is_nearest_start(key.header.time, from, @recording())
      and plays(result, @recording(), Span { start: key.header.time, end: to })
  }

  @locate(from, to).map(place => @slice_at(place))
}

// Saves the footage that replay would return, by pinning its chunks, until the clip is released. A
// refusal changes nothing.
pub fn Store.mark(edit self, from: Duration, to: Duration) -> Clip fails Unavailable | NoRoom {
  claim if succeeds { result.span.start <= from <= to and result.span.end == to }
  claim if succeeds { is_nearest_start(result.span.start, from, @recording()) }
  claim (fails Unavailable(_)) == not (old self).is_live(from, to)
  claim if succeeds { @saved.has(result) and not (old @saved).has(result) }
  claim if succeeds {
    if @slice(result, 0) returns found {
      found is some(first)
        and first.header.kind is :key_frame
        and first.header.time == result.span.start
    }
  }

  claim if succeeds {
    old @ring.unpinned - @ring.unpinned <= (old self).room_for_clips()
  }

  claim if fails { identical(self, old self) }
  claim @recording() == (old self).recording()
  claim every clip: Clip { @has_kept(clip, old self) }

  places = @locate(from, to)
  chunks = chunks_of(places)
  needed = chunks.count(chunk => not @ring.is_pinned(chunk))
  room = @room_for_clips()
  if needed > room { fail NoRoom { needed, room } }

  @ring.pin_all(chunks)
  @last_number += 1
  clip = Clip { number: @last_number, span: Span { start: places[0].header.time, end: to } }
  @saved[clip] = Saved { places, chunks }

  // Changing pins moves no bytes.
  prove every _, each in @saved {
    slices_at(each.places, @ring) == slices_at(each.places, old @ring)
  }

  clip
}

// Lets recording have a clip's chunks, apart from those that other clips or bookings share.
pub fn Store.release(edit self, clip: Clip) fails NotSaved {
  claim never panics
  claim fails == not (old @saved).has(clip) and not @saved.has(clip)
  claim every other: Clip { other == clip or @has_kept(other, old self) }
  claim every other, _ in @saved { (old @saved).has(other) }
  claim every chunk: Size {
    @ring.is_unpinned(chunk) or not (old @ring).is_unpinned(chunk)
  }

  claim @recording() == (old self).recording()

  saved = @saved.swap_remove(clip) else fail NotSaved { number: clip.number }
  prove every chunk in saved.chunks { @ring.pins(chunk) > 0 }
  @ring.unpin_all(saved.chunks)

  // Changing pins moves no bytes.
  prove every _, each in @saved {
    slices_at(each.places, @ring) == slices_at(each.places, old @ring)
  }
}

// Replaces a clip with a new one, from the key frame for one of its moments up to another. That
// needs no room, and the footage needn't be live. A refusal changes nothing.
pub fn Store.trim(edit self, clip: Clip, from: Duration, to: Duration) -> Clip
    fails NotSaved | BadTrim {
  claim never panics except [out_of_numbers]
  claim if not (old @saved).has(clip) {
    fails NotSaved(_)
  } else if to < from {
    fails :backwards
  } else if clip.span.start <= from and to <= clip.span.end {
    succeeds
  } else {
    fails :outside_clip(span) and span == clip.span
  }

  claim if fails { identical(self, old self) }
  claim if succeeds {
    is_nearest_start(result.span.start, from, @recording()) and result.span.end == to
  }

  // The new clip takes the old one's place, and nothing else is touched.
  claim if succeeds { result.number == old @last_number + 1 }
  claim if succeeds {
    every other: Clip {
      @saved.has(other) == (other == result or (other != clip and (old @saved).has(other)))
    }
  }

  claim if succeeds {
    every booking: Booking { booking.number != clip.number or @status(booking) is :gone }
  }

  claim every other: Clip { other == clip or @has_kept(other, old self) }
  claim identical(@waiting, old @waiting)
  claim @recording() == (old self).recording() and @live() == (old self).live()

  // It never pins a chunk that wasn't pinned before.
  claim every chunk: Size {
    @ring.is_unpinned(chunk) or not (old @ring).is_unpinned(chunk)
  }

  whole = @places_of(clip)
  if to < from { fail BadTrim.backwards }
  if from < clip.span.start or to > clip.span.end { fail BadTrim.outside_clip(clip.span) }

  proof has_first_key_frame(slices_at(whole, @ring), @recording(), clip.span)
  places = places_between(whole, from, to)
  chunks = chunks_of(places)
  prove key_frames_in_order(@recording())
  proof plays_when_cut(places, whole, from, to, @ring, @recording(), clip.span)
  prove every place in whole { @ring.pins(place.piece.chunk) > 0 }
  prove every chunk in chunks { 0 < @ring.pins(chunk) <= Size.max_items() }

  // The new clip's pins go on first, or chunks that are no longer live would become spare.
  @ring.pin_again(chunks)
  @last_number = @last_number.checked_add(1) else out_of_numbers()
  trimmed = Clip { number: @last_number, span: Span { start: places[0].header.time, end: to } }
  @saved[trimmed] = Saved { places, chunks }

  // Changing pins moves no bytes.
  prove every _, each in @saved {
    slices_at(each.places, @ring) == slices_at(each.places, old @ring)
  }

  @release(clip)
  trimmed
}

// This has a name so that trim can claim that it's the only way to panic.
fn out_of_numbers() -> never { panic("every clip number has been used") }

// The saved clips, in order of number.
pub fn Store.clips(self) -> List<Clip> { @saved.keys().sorted_by(clip => clip.number) }

// Returns a clip's footage, in the same order as replay does.
pub fn Store.slices(self, clip: Clip) -> List<Slice> fails NotSaved {
  claim never panics
  claim fails == not @saved.has(clip)
  claim if succeeds { plays(result, @recording(), clip.span) }

  @places_of(clip).map(place => @slice_at(place))
}

// Returns one of those slices, or none if there's no such index. Slices borrow from the store, so a
// player that takes turns with the recorder keeps an index and calls this.
pub fn Store.slice(self, clip: Clip, index: Int) -> Slice? fails NotSaved {
  claim never panics
  claim fails == not @saved.has(clip)
  claim if @slices(clip) returns all { succeeds and result == all.get(index) }

  @slice_at(try @places_of(clip).get(index))
}

fn Store.locate(self, from: Duration, to: Duration) -> List<Place> fails Unavailable {
  claim succeeds == @is_live(from, to)
  claim if succeeds { can_read(result, @ring) and @timeline.has_settled(to) }
  claim if succeeds {
    result.first() is some(key)
      and if @timeline.plays_from(key.header.time, @ring.held_start()) { are_held(result, @ring) }
  }

  claim if succeeds {
    result.first() is some(key)
      and key.header.kind is :key_frame
      and is_nearest_start(key.header.time, from, @recording())
      and plays(slices_at(result, @ring), @recording(), Span { start: key.header.time, end: to })
  }

  key = @key_frame_for(from, to)
  entries = @timeline.footage(key, to)
  spec packets = entries.map(entry => packet_of(entry, @ring.stream))
  prove is_footage(packets, @recording(), Span { start: key.header.time, end: to })
  places_for(entries, @ring)
}

// Returns the key frame that some footage starts at, if all of it is live.
fn Store.key_frame_for(self, from: Duration, to: Duration) -> Entry fails Unavailable {
  claim if succeeds {
    result.header.time <= from and @timeline.has_settled(result.header.time)
  }

  if to < from { fail :backwards }
  live = @live() else fail :no_history
  if from < live.start { fail :too_old(live.start) }
  if to > live.end { fail :not_recorded_yet(live.end) }

  @timeline.key_frame_for(from) else panic("live history starts at a key frame")
}

fn Store.places_of(self, clip: Clip) -> [Place] fails NotSaved {
  from self

  saved = @saved.get(clip) else fail NotSaved { number: clip.number }
  saved.places
}

fn Store.slice_at(self, place: Place) -> Slice {
  from self

  Slice {
    header: place.header,
    bytes: @ring.read(place.piece),
    starts_packet: place.starts_packet,
    ends_packet: place.ends_packet,
  }
}
