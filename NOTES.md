# Notes

## Open questions about the spec
1. A camera can look steady and within its settings so far, though repeating itself would take it
   over its peak, in a second that straddles its second key frame. Until that second is over, which
   should win: its reserve, or the room that its settings leave? The reserve does (rules 4 and 15).
2. Should a repeat count as the packet that was offered just before, in judging a jump? It does, since
   what's too far ahead was to stay as it is. So if nothing has been accepted for longer than the
   longest jump, as after half time, the packet straight after a repeat is rejected, despite rule 16.

## Rules that must always hold
1. My clip plays: it starts at a key frame at or before the moment that I asked for, and has every
   picture from there to its end.
2. My clip has the sound that goes with its pictures.
3. A clip that I saved stays exactly as it was until I release or trim it, whatever is recorded, and
   whichever other clips are released or trimmed.
4. Saving or booking clips never leaves me with less live history than I reserved. A clip or a
   booking that would is refused, and the refusal changes nothing. The reserve doesn't allow for a
   rejected key frame: the sound up to the next one still takes room, so history can later dip
   below the reserve by that much. Nor does it allow for a camera that resumes from a pause between
   key frames, and so films for longer than its interval without one.
5. Footage that's in several clips is stored once, and I get its room back when the last of them is
   released, or has it trimmed off.
6. When the store says that it has so many seconds of live history, I can replay any of them.
7. With any longest jump that a store accepts, and a camera that keeps to its maximum lag and sends a
   picture at least once a second, a lone packet that's stamped too far ahead costs me only itself
   and the frames up to the next key frame. Rejecting it changes neither live history nor any clip.
8. Whatever unbroken run of a clip's or a replay's slices I play, my decoder is only ever handed
   whole packets.
9. An accepted booking that I don't stop or cancel is saved whole when its end is live, whatever
   else is marked, booked, trimmed or released, so long as the camera keeps to its settings. The
   sound that comes while pictures are rejected all counts toward one second of its peak rate.
10. A booked clip, whole or cut short, plays exactly as a mark of its span would, and keeps every
    rule of a saved clip.
11. While a booking waits, its footage so far stays live, so I can replay it.
12. A trim within a saved clip always succeeds, however old the clip and however full the store.
13. A trim never pins a chunk that wasn't pinned before.
14. A refused trim changes nothing.
15. No clip or booking that's accepted takes a steady camera's reserve, once it has filmed two key
    frames and a whole second. A camera is steady if it repeats the same sizes and timing from each
    key frame to the next, whether or not it keeps to its settings.
16. A repeated picture costs me no footage, and never lets in a frame that depends on a lost one.

## Other rules
- The reserve is sized from the caller's peak rate. If the camera later exceeds its settings, saved
  clips win, and so does what's set aside for bookings: rule 3 holds, and rules 4 and 9 may not. That
  includes sound that goes on for minutes while the pictures stop.
- A pause counts as live history.
- A store serves one camera, and a clip is only for the store that made it.
- The store is in memory. A program that wants to keep a highlight writes its slices out.
- There's no call to end a recording. So the pictures after the last sound, up to `max_lag` of them,
  can't be played until more is recorded, and stopping a booking leaves them out.
- A clip includes both of its ends. A mark is refused, not shortened, if either is outside live
  history, and a booking is if its start is.
- A clip has each sound that overlaps its span, whole, so its first sound may start just before the
  key frame.
- Live history ends where both tracks have arrived. It waits for sound for up to `max_lag`, and then
  goes on in silence. Sound that comes later than that is rejected.
- With B-frames, a clip may end with a few pictures that are shown after its span, and have no sound.
  It leaves out the frames that are shown before its key frame, or decoded before it.
- Frames are rejected before the first key frame, and from a rejected picture to the next key frame.
  A clip across such a gap still plays. A repeat only starts one if its first copy isn't all live.
- An empty packet is rejected, and only counts as a rejected picture if it's a key frame. That's so
  even if it's also too far ahead.
- A packet is rejected if it's larger than all the unpinned chunks but one. A waiting booking's pins
  count as a clip's do, and what's only set aside doesn't.
- With the longest jump set, a sound that lasts longer than that is rejected as bad timing.
- In measuring the camera, more than a second from one picture's decoding to the next is a pause.
  It has filmed a whole second once a picture is decoded that long after the first that was accepted.
- A clip that needs no chunk beyond those already pinned is never refused for lack of room.
- A refused booking's `needed` counts an allowance of at most 2^48 chunks, which no store can spare.
- A trim gives a new clip, from the last key frame at or before its start to its end. That has the
  next number, even if nothing was trimmed off. The old clip is released, so its booking is gone.
- A trimmed clip has just what a mark of its span would have had. The room for the rest comes back at
  once, unless another clip or a waiting booking has it. What was still live stays live.
- A trim is refused for the first of these that applies: the clip isn't saved, the end is before the
  start, or either is outside the clip's span. The last gives that span.
- A clip's number is never reused, even if its booking was cancelled. Playing, trimming or releasing
  a released clip fails with `NotSaved`.
