// Measures how much is filmed from one key frame to the next, leaving out pauses.
//
// A gap goes by when key frames are shown, but a pause only shows in when pictures are decoded.
// With B-frames, a key frame can be decoded before a pause and shown after it. The pause is then in
// its lead, and mustn't be counted in the gap before that frame, or taken off the gap after it.

import ../packet { Header, Span }
import ../settings { Settings, reserve_window }
import ./recent { Recent }

const longest_step = 1s

// A step runs from one picture's decoding to the next one's.
pub fn is_pause(step: Span) -> Bool { step.length() > longest_step }

// A key frame's decode_lead. Its reach runs from the previous picture's decoding to when the key
// frame is shown, so any pause that's in the lead fits in that.
type Lead { length: Duration, reach: Span }

fn Lead.could_hide(self, pause: Span) -> Bool {
  @length >= longest_step or @reach.length() >= pause.length()
}

type KeyFrame {
  shown: Duration,
  next_gap_start: Duration,     // When it's shown, moved later by the pauses since then.
  doubtful_lead: Lead? = none,  // Its lead, while that's left out in case it has a pause in it.
}

// The key frame comes before a pause, unless it's shown in the second half of it or later, and an
// ordinary lead couldn't have put it there.
fn KeyFrame.time_paused_after(self, pause: Span, max_lag: Duration) -> Duration {
  before = @shown - pause.start
  after = pause.end - @shown
  if before >= after and before >= max_lag { max(0s, after) } else { pause.length() }
}

pub type Gaps {
  max_lag: Duration,
  last_key_frame: KeyFrame? = none,
  latest: Duration = 0s,  // The gap that ended at that frame.
  longest_this_second: Duration = 0s,
  recent: Recent<Duration>,
}

pub fn Gaps.new(settings: Settings) -> Gaps {
  Gaps { max_lag: settings.max_lag, recent: Recent.new(reserve_window(settings).whole_seconds) }
}

// Notes the step to a picture, which may settle whether the last key frame's lead was filmed.
pub fn Gaps.advance(edit self, step: Span) {
  edit key = @last_key_frame else return
  if is_pause(step) {
    key.next_gap_start += key.time_paused_after(step, @max_lag)
    lead = key.doubtful_lead.take() else return
    if not lead.could_hide(step) { @set_latest(@latest + lead.length) }
  } else if step.end >= key.shown {
    lead = key.doubtful_lead.take() else return
    @set_latest(@latest + lead.length)
  }
}

// Ends a gap, once the step to this key frame has been noted.
pub fn Gaps.add_key_frame(edit self, header: Header, step: Span) {
  var key = KeyFrame { shown: header.time, next_gap_start: header.time }
  if @last_key_frame?.next_gap_start is some(start) {
    reach = Span { start: step.start, end: header.time }
    if is_pause(reach) {
      key.doubtful_lead = Lead { length: header.decode_lead, reach }
      @set_latest(header.decode_time() - start)
    } else {
      @set_latest(header.time - start)
    }
  }

  @last_key_frame = key
}

fn Gaps.set_latest(edit self, gap: Duration) {
  @latest = gap
  @longest_this_second = max(@longest_this_second, gap)
}

pub fn Gaps.end_second(edit self) {
  @recent.add(@longest_this_second)
  @longest_this_second = @latest
}

// The longest gap that has been the latest at some point in the recent seconds, or in this one.
pub fn Gaps.longest(self) -> Duration {
  var longest = @longest_this_second
  for gap in @recent.readings { longest = max(longest, gap) }
  longest
}
