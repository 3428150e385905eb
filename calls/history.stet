// Live history, and finding footage in it.

part of sideline

// The moments that can be replayed: from the oldest key frame that still has its sound, to the
// latest moment for which both pictures and sound are in.
pub fn Store.live(self) -> Span? {
  // History keeps up with the pictures.
  claim if result is some(live) {
    every packet in @recording() {
      packet.header.kind is :sound
        or footage.decoded_at(packet.header) - @settings.max_lag <= live.end
    }
  }

  @timeline.live()
}

// How much live history remains. Its float_seconds() is the number to put on the screen.
pub fn Store.live_history(self) -> Duration {
  claim never panics
  claim result == if @live() is some(live) { live.end - live.start } else { 0s }

  @live()?.length() else 0s
}

// The reserve is kept. While the camera keeps to its settings, whatever clips are saved, live
// history is as long as the reserve, or else it still goes back to the first key frame. There's
// none only while that frame waits for its sound.
pub proof fn reserve_is_kept(store: Store, clock: [Int]) {
  require keeps_to(store.settings, store.recording(), clock)
  claim every packet in store.recording() {
    if packet.header.kind is :key_frame {
      match store.live() {
        some(live) =>
          store.live_history() >= store.settings.reserve or live.start <= packet.header.time
        none =>
          packet.header.time.micros() > clock[clock.size - 1] - store.settings.max_lag.micros()
      }
    }
  } by {
    history_is_long_enough(store, clock, packet)
  }
}

// Returns the live footage from the key frame for one moment up to another moment, and pins
// nothing. That frame comes first, and the other pictures and the sound follow in the order of
// decoding.
pub fn Store.replay(self, from: Duration, to: Duration) -> List<Slice> fails Unavailable {
  claim never panics
  claim succeeds == @is_live(from, to)
  claim if succeeds {
    result.first() is some(key)
      and is_nearest_start(key.header.time, from, @recording())
      and plays(result, @recording(), Span { start: key.header.time, end: to })
  }

  @locate(from, to).map(place => @slice_at(place))
}

fn Store.locate(self, from: Duration, to: Duration) -> List<Place> fails Unavailable {
  claim succeeds == @is_live(from, to)
  claim if succeeds { can_read(result, @ring) and @timeline.has_settled(to) }
  claim if succeeds {
    result.first() is some(key)
      and if @timeline.plays_from(key.header.time, @ring.held_start()) { are_held(result, @ring) }
  }

  claim if succeeds {
    result.first() is some(key)
      and key.header.kind is :key_frame
      and is_nearest_start(key.header.time, from, @recording())
      and plays(slices_at(result, @ring), @recording(), Span { start: key.header.time, end: to })
  }

  key = @key_frame_for(from, to)
  entries = @timeline.footage(key, to)
  spec packets = entries.map(entry => packet_of(entry, @ring.stream))
  prove is_footage(packets, @recording(), Span { start: key.header.time, end: to })
  places_for(entries, @ring)
}

// Returns the key frame that some footage starts at, if all of it is live.
fn Store.key_frame_for(self, from: Duration, to: Duration) -> Entry fails Unavailable {
  claim if succeeds {
    result.header.time <= from and @timeline.has_settled(result.header.time)
  }

  if to < from { fail :backwards }
  live = @live() else fail :no_history
  if from < live.start { fail :too_old(live.start) }
  if to > live.end { fail :not_recorded_yet(live.end) }

  @timeline.key_frame_for(from) else panic("live history starts at a key frame")
}

fn Store.slice_at(self, place: Place) -> Slice {
  from self

  Slice {
    header: place.header,
    bytes: @ring.read(place.piece),
    starts_packet: place.starts_packet,
    ends_packet: place.ends_packet,
  }
}
