// A rolling store of match footage, in which clips are kept in place while recording continues.
//
// Recording copies a packet's bytes once, into a circle of chunks. Playing lends them out from
// there. README.md has an example. This file has the store and what always holds of it, and its
// calls are in the parts below.

pub module

part calls/recording, calls/history, calls/clips, calls/bookings, calls/room, calls/each_packet
part calls/failures, calls/terms, proofs/waiting, proofs/reserve

import ./proofs/trimming { has_first_key_frame }
import ./store/camera { has_kept_to_peak, has_key_frame, keeps_peak, keeps_to, size_of }
import ./store/footage {
  is_footage, is_nearest_start, is_run_from, key_frames_in_order, packets_come_in_order, packets_in,
  plays, run_is_recorded, still_plays, unfinished,
}
import ./store/meter { Meter }
import ./store/packet
import ./store/places {
  Place, are_held, can_read, chunks_of, is_within, packet_of, pins_move_no_bytes, places_between,
  places_for, plays_the_same, plays_when_cut, reads_the_same, slices_at,
}
import ./store/ring { Ring }
import ./store/settings as config
import ./store/timeline { Entry, Timeline, keeps_key_frame }

pub type Settings = config.Settings
pub type BadSettings = config.BadSettings
pub type Kind = packet.Kind
pub type Header = packet.Header
pub type Slice = packet.Slice
pub type Span = packet.Span
pub type Rejected = packet.Rejected
pub type Packet = footage.Packet  // Only claims use this.

// It's unique so that gigabytes are never copied by accident.
pub unique type Store {
  settings: Settings,
  reserved_chunks: Size,
  ring: Ring,
  timeline: Timeline,
  meter: Meter,
  saved: Map<Clip, Saved> = Map(),
  waiting: Map<Booking, Hold> = Map(),
  last_number: Int = 0,
}
  // Clips and bookings never have the chunks that the reserve needs, even with what's set aside.
  claim @ring.unpinned >= @reserved_chunks >= 1
  claim every _, hold in @waiting {
    @ring.unpinned - (hold.allowance_end - @ring.opened) >= @reserved_chunks
  }

  // A chunk has a pin for each clip that has it.
  claim pins_just(@saved, @ring)

  // The ring holds just the chunks that waiting bookings need, with all their footage so far.
  claim holds_just(@waiting, @ring)
  claim every booking, hold in @waiting {
    @timeline.plays_from(booking.span.start, hold.first_chunk * @ring.chunk_size)
      and @timeline.has_settled(booking.span.start)
      and booking.span.start <= booking.span.end
  }

  claim every booking, hold in @waiting {
    any picture in @timeline.added { allows_for(hold, picture, booking.span.end, @settings) }
  }

  // No booking is left waiting once its end is live.
  claim every pub method {
    if (old self).has_saved_all_it_can() { @has_saved_all_it_can() }
  }

  // No number is used twice.
  claim every clip, _ in @saved {
    clip.number <= @last_number
      and (every other, _ in @saved { other == clip or other.number != clip.number })
      and every booking, _ in @waiting { booking.number != clip.number }
  }

  claim every booking, _ in @waiting {
    booking.number <= @last_number
      and every other, _ in @waiting { other == booking or other.number != booking.number }
  }

  // The index is of the ring's stream, and is up to date.
  claim @timeline.start == @ring.start and @timeline.key_frames_have_sound()
  claim every entry in @timeline.added { is_within(entry, @ring.stream) }

  claim every i, entry in @timeline.added {
    entry.position + @timeline.added[i..].sum(later => later.size) == @ring.end
  }

  claim match @timeline.greatest_time {
    some(greatest) => @is_greatest_time(greatest)
    none => @recording().size == 0
  }

  // The ring has lost nothing, or it still has as many bytes as the reserve can need.
  claim @ring.start == 0 or @ring.end - @ring.start >= (@reserved_chunks - 1) * @ring.chunk_size
  claim config.holds_reserve(@reserved_chunks, @settings)
  claim @ring.chunk_size == @settings.chunk_size and @timeline.max_lag == @settings.max_lag
  claim @timeline.longest_jump == @settings.longest_jump
  claim config.has_safe_jump(@settings)
  claim every method { @settings == old @settings }
  claim every method except [record, append] {
    @awaits_key_frame() == (old self).awaits_key_frame()
  }

  claim every method except [record, append] {
    @last_offered_time() == (old self).last_offered_time()
  }

  // Each clip has all the footage of its span, and there's no more of that to come.
  claim every clip, saved in @saved {
    can_read(saved.places, @ring) and @timeline.has_settled(clip.span.end)
  }

  claim every clip, saved in @saved {
    plays(slices_at(saved.places, @ring), @recording(), clip.span)
  }

pub fn Store.new(settings: Settings) -> Store fails BadSettings {
  claim if succeeds { result.settings == settings and result.recording().size == 0 }
  claim if succeeds { result.has_saved_all_it_can() }
  claim if succeeds {
    result.awaits_key_frame() and result.last_offered_time() is none
  }

  reserved_chunks = settings.reserved_chunks()
  Store {
    settings,
    reserved_chunks,
    ring: Ring.new(settings.chunk_size, settings.chunk_count),
    timeline: Timeline.new(settings.max_lag, settings.longest_jump),
    meter: Meter.new(settings),
  }
}
