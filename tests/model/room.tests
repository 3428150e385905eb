// The model's room for clips, which it works out afresh from the whole recording.

import sideline { Settings }
import ../support/packets { decoded }
import ./cycles { is_steady, least_cycle_need }
import ./filming { longest_key_frame_gap, pictures_in, whole_seconds }
import ./model { Model }

pub fn room_for_clips(model: Model) -> Int {
  Settings { chunk_count, chunk_size, reserve, key_frame_interval, max_lag, .. } = model.settings
  history = model.live().map(live => live.end - live.start) else 0s
  is_short = history < reserve and model.key_frames().any(time => not model.is_live_from(time))
  window = reserve + key_frame_interval + max_lag + max_lag
  forecast = recent_need(model, window)
  if is_short and forecast == 0 { return 0 }

  live_size = model.size - model.oldest_live_chunk * chunk_size
  promised = window.round_up(1s).seconds() * model.settings.peak_bytes_per_second
  measured =
    max(forecast, if is_short { live_size } else { bytes_in_use_by_reserve(model, window) })
  reserved = max(max(promised, measured), steady_need(model)).ceil_div(chunk_size) + 1
  max(0, max(0, chunk_count - reserved - model.pinned().size) - model.set_aside())
}

// The bytes since the first packet that the reserve is using. It uses what a replay of its own
// length needs, and the pictures of the last window, as far back as the last that was overwritten.
fn bytes_in_use_by_reserve(model: Model, window: Duration) -> Int {
  live = model.live() else return 0
  span = model.span_for(max(live.start, live.end - model.settings.reserve), live.end)
    else panic("it's live")
  now = model.pictures_end() else panic("history has a picture")
  pictures = model.recorded.filter(each => {
    each.packet.header.kind != :sound and decoded(each.packet.header) > now - window
  })

  oldest = pictures.find_last_where(each => each.chunks[0] < model.oldest_live_chunk) else 0
  (model.footage(span.start, 99h) + pictures[oldest..])
      .map(each => model.size - each.position)
      .max()
    else 0
}

// The bytes that the reserve will need, going by the last window of whole seconds.
fn recent_need(model: Model, window: Duration) -> Int {
  pictures = pictures_in(model.recorded)
  seconds = whole_seconds(pictures)
  recent = seconds.last_items(window.round_up(1s).seconds())
  if recent.is_empty() { return 0 }

  (_, since) = seconds.get(seconds.size - recent.size - 1) else (0, 0)
  gap = longest_key_frame_gap(pictures, since, model.settings.max_lag)
  overdue = max(0s, gap - model.settings.key_frame_interval)
  wanted = (window + overdue).round_up(1s).seconds()
  sizes = recent.map(((start, end)) => end - start)
  by_cycles = min(least_cycle_need(model.cycles, recent[0].1), (sizes.max() else 0) * wanted)
  max((sizes.sum() * wanted).ceil_div(recent.size), by_cycles)
}

// The bytes that the reserve will need, if the camera has been steady for long enough to tell.
fn steady_need(model: Model) -> Int {
  if not is_steady(model.cycles) { return 0 }
  pictures = pictures_in(model.recorded)
  has_filmed_a_second =
    decoded(pictures[pictures.size - 1].header) - decoded(pictures[0].header) >= 1s
  is_over_peak = model.size - pictures[0].position > model.settings.peak_bytes_per_second
  if has_filmed_a_second or is_over_peak { model.cycles[0].need else 0 } else { 0 }
}
