# Notes

## Open questions about the spec
There are none.

## Rules that must always hold
1. My clip plays, whether it was marked, booked, cut short or trimmed. It starts at a key frame at or
   before the moment that I asked for, and has every picture from there to its end, with their sound.
2. Whatever unbroken run of a clip's or a replay's slices I play, my decoder is only ever handed
   whole packets.
3. A clip that I saved stays exactly as it was until I release or trim it, whatever is recorded, and
   whichever other clips are released or trimmed.
4. Saving or booking clips never leaves me with less live history than I reserved, since one that
   would is refused. That holds for a camera that keeps to its settings. It also holds for any steady
   one, which repeats the same sizes and timing from each key frame to the next, once that has filmed
   two key frames and a whole second. The reserve doesn't allow for these:
   - A camera that later exceeds its settings, as when sound goes on for minutes while the pictures
     stop. Saved clips then win, and so does what's set aside for bookings.
   - A rejected key frame. The sound up to the next one still takes room, so history can later dip
     below the reserve by that much.
   - A camera that resumes from a pause between key frames, and so films for longer than its interval
     without one.
5. Footage that's in several clips is stored once, and I get its room back when the last of them is
   released, or has it trimmed off.
6. When the store says that it has so many seconds of live history, I can replay any of them.
7. While a booking waits, its footage so far stays live. Unless I stop or cancel it, it's saved whole
   when its end is live, whatever else is done, so long as the camera keeps to its settings. The
   sound that comes while pictures are rejected all counts toward one second of its peak rate.
8. A trim within a saved clip always succeeds, however old the clip and however full the store, and
   never pins a chunk that wasn't pinned before.
9. A mark, a booking or a trim that's refused changes nothing.
10. With any longest jump that a store accepts, and a camera that keeps to its maximum lag and sends a
    picture at least once a second, a lone packet that's stamped too far ahead costs me only itself
    and the frames up to the next key frame. Rejecting it changes neither live history nor any clip.
11. A repeated picture never lets in a frame that depends on a lost one. It costs me no footage while
    its first copy is live, with one exception: it counts as the packet offered just before the next,
    in judging a jump. So if nothing has been accepted for longer than the longest jump, as after half
    time, the packet straight after a repeat is rejected, with any frames that depend on it.

## Other rules
- A pause counts as live history.
- Live history ends where both tracks have arrived. It waits for sound for up to `max_lag`, and then
  goes on in silence. Sound that comes later than that is rejected.
- There's no call to end a recording. So the pictures after the last sound, up to `max_lag` of them,
  can't be played until more is recorded, and stopping a booking leaves them out.
- With B-frames, a clip may end with a few pictures that are shown after its span, and have no sound.
- An empty packet is rejected, and only counts as a rejected picture if it's a key frame. That's so
  even if it's also too far ahead.
- A packet is rejected if it's larger than all the unpinned chunks but one. A waiting booking's pins
  count as a clip's do, and what's only set aside doesn't.
- In measuring the camera, more than a second from one picture's decoding to the next is a pause.
  It has filmed a whole second once a picture is decoded that long after the first that was accepted.
- A clip that needs no chunk beyond those already pinned is never refused for lack of room.
- A refused booking's `needed` counts an allowance of at most 2^48 chunks, which no store can spare.
- A clip's number is never reused, even if its booking was cancelled.
