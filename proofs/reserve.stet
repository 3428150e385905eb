// Why the reserved chunks are enough for the reserve's seconds.

part of sideline

// Whatever was recorded in the last window is still in the ring.
proof fn window_is_live(store: Store, clock: [Int], index: Int) {
  require keeps_to(store.settings, store.recording(), clock) and 0 <= index < clock.size
  require clock[clock.size - 1] - clock[index] < config.window_seconds(store.settings) * 1_000_000
  claim store.timeline.added[index].position >= store.ring.start

  seconds = config.window_seconds(store.settings)
  camera.last_seconds_fit(
    store.recording(),
    clock,
    store.settings.peak_bytes_per_second,
    index,
    seconds,
  )
  prove size_of(store.recording()[index..])
    == store.timeline.added[index..].sum(later => later.size)
}

// The oldest time that a key frame can have, if the reserve may have to start from it.
spec fn earliest_needed(settings: Settings, now: Int) -> Int {
  now - settings.max_lag.micros() - settings.reserve.micros() - settings.key_frame_interval.micros()
}

// Such a key frame and its sound were recorded within the window.
proof fn recent_key_frame_is_live(store: Store, clock: [Int], key: Packet) {
  require keeps_to(store.settings, store.recording(), clock)
  require store.recording().has(key) and key.header.kind is :key_frame
  require key.header.time.micros() >= earliest_needed(store.settings, clock[clock.size - 1])
  claim store.timeline.reaches_back_to(key.header.time)

  index = store.recording().find(key) else return
  window_is_live(store, clock, index)
  prove every i, sound in store.timeline.added {
    if sound.header.kind is :sound and key.header.time < footage.ends_at(sound.header) {
      sound.position >= store.timeline.start
    }
  } by {
    window_is_live(store, clock, i)
  }

  keeps_key_frame(store.timeline, store.timeline.added[index])
}

proof fn history_is_long_enough(store: Store, clock: [Int], key: Packet) {
  require keeps_to(store.settings, store.recording(), clock)
  require store.recording().has(key) and key.header.kind is :key_frame
  claim match store.live() {
    some(live) => store.live_history() >= store.settings.reserve or live.start <= key.header.time
    none => key.header.time.micros() > clock[clock.size - 1] - store.settings.max_lag.micros()
  }

  now = clock[clock.size - 1]
  index = store.recording().find(key) else return
  camera.clock_is_at_last_picture(store.recording(), clock, index)

  // So history ends no more than max_lag before now.
  prove store.timeline.last_picture is some(last) and footage.decoded_at(last).micros() == now

  // The reserve starts no earlier than this.
  moment = now - store.settings.max_lag.micros() - store.settings.reserve.micros()
  if key.header.time.micros() >= moment {
    recent_key_frame_is_live(store, clock, key)
  } else {
    from = moment - store.settings.key_frame_interval.micros()
    prove has_key_frame(store.recording(), from, moment)
    nearer = store.recording().first_where(packet => {
      packet.header.kind is :key_frame and from <= packet.header.time.micros() <= moment
    }) else return

    recent_key_frame_is_live(store, clock, nearer)
  }
}
