// Why a call about footage, a clip or a booking is refused, and how that's put to the volunteer.

part of sideline

// Why some footage can't be played.
pub type Unavailable =
  | backwards
  | no_history
  | too_old(Duration)           // This has the earliest moment that's live.
  | not_recorded_yet(Duration)  // This has the latest moment that's live.

Unavailable is Shown {
  fn text(self) -> Text {
    match self {
      :backwards => "the footage would end before it starts"
      :no_history => "there's no live key frame with its sound"
      :too_old(start) => "live history only goes back to {start}"
      :not_recorded_yet(end) => "live history has only reached {end}"
    }
  }
}

// Keeping the clip would cut live history below the reserve. Both numbers count chunks that
// aren't already pinned or set aside.
pub data NoRoom { needed: Size, room: Size }

NoRoom is Shown {
  fn text(self) -> Text {
    "the clip needs {@needed.with_noun("more chunk", "more chunks")}, and the reserve leaves {@room}"
  }
}

// The clip has been released, or replaced by a trim.
pub data NotSaved { number: Int }

NotSaved is Shown {
  fn text(self) -> Text { "clip {@number} isn't in the store" }
}

// Why a saved clip can't be trimmed.
pub type BadTrim =
  | backwards
  | outside_clip(Span)  // This has the clip's span.

BadTrim is Shown {
  fn text(self) -> Text {
    match self {
      :backwards => "the clip would end before it starts"
      :outside_clip(span) => "the clip only runs from {span.start} to {span.end}"
    }
  }
}

// The booking has already been saved or cancelled.
pub data NotWaiting { number: Int }

NotWaiting is Shown {
  fn text(self) -> Text { "booking {@number} isn't waiting" }
}
