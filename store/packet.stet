// What the store knows about a packet. It never decodes the packet's bytes, and only compares them
// to tell whether a picture is a repeat.

// A key frame can be shown by itself. Any other frame needs the pictures that were recorded before
// it, back to the last key frame that's shown before it.
pub type Kind = key_frame | frame | sound

// Times are on the recording's own clock, which pictures and sound share. It may start anywhere.
pub data Header {
  kind: Kind,
  time: Duration,      // When the packet is shown or heard.
  duration: Duration,  // A picture's is only handed back, so it may be 0s if it isn't known.

  // How long before its time a picture is decoded: its PTS less its DTS. It's for a camera that
  // sends frames out of the order in which they're shown (B-frames).
  decode_lead: Duration = 0s,
}

pub fn Header.decode_time(self) -> Duration { @time - @decode_lead }

pub fn Header.end(self) -> Duration { @time + @duration }

// A packet's bytes, or some of them. A packet that crosses from one chunk to another comes as
// several slices in a row, with the same header. Only the first of them starts the packet, and only
// the last ends it.
pub data Slice { header: Header, bytes: [u8], starts_packet: Bool, ends_packet: Bool }

// A stretch of the recording, which includes both of its ends.
pub data Span { start: Duration, end: Duration }

pub fn Span.length(self) -> Duration { @end - @start }

// Why a packet wasn't recorded.
pub type Rejected =
  | empty
  | too_large(Int)  // This has the largest size that there's room for.
  | bad_timing
  | out_of_order(Header)  // This has the header of the packet that it should have followed.
  | late_sound
  | needs_key_frame
  | too_far_ahead(Duration)  // This has the greatest time of any packet that was accepted.

Rejected is Shown {
  fn text(self) -> Text {
    match self {
      :empty => "the packet has no bytes"
      :too_large(limit) => "the packet is over the {limit} bytes that the unpinned chunks can take"
      :bad_timing => "the packet's duration or decode_lead is impossible"
      :out_of_order(last) => "the packet doesn't follow the one at {last.time} on its track"
      :late_sound => "the sound is max_lag or more behind the pictures"
      :needs_key_frame => "the frame depends on a picture that wasn't recorded"
      :too_far_ahead(greatest) => "the packet is more than longest_jump ahead of {greatest}"
    }
  }
}
