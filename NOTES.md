# Notes

## Open questions about the spec
- **How many bytes is the reserved minimum?** It's a time, and a clip costs bytes of footage that
  hasn't been recorded yet. So the caller says how busy the camera can get, and the store keeps that
  many chunks free of clips. If the camera is busier than that, new clips are judged by what it has
  sent lately, and for those that are already saved, rule 3 wins over rule 4. So history can fall
  short if the camera gets busier later, or if sound goes on for minutes while the pictures stop.
- **How far may the clock jump?** Here any jump ahead is a pause. So one packet that's stamped an hour
  ahead gets the next hour of its track rejected, and replays of that hour are lost, unless the
  caller adds an offset. Saved clips stay. A setting for the longest pause would reject that packet
  instead, but also everything after a longer break.
- **Should a caller be able to say that recording has ended?** Here it can't, so the pictures after
  the last sound, up to `max_lag` of them, can't be played until more is recorded.
- **Will there be more than one camera?** A store can't tell another store's clip from its own, if
  they have the same number and span. Telling them apart would need a name for each store.
- **May a clip reach into the future?** The spec doesn't say. A saved clip never changes, so one
  whose end hasn't been recorded is refused, and the caller marks it a moment later.
- **Does a pause count as live history?** Here it does: history is how far back on the recording's
  clock a replay can start. A caller who wants only filmed seconds stops that clock in a pause.
- **Must clips outlive the program?** The spec names no disk, so the store is in memory. A program
  that wants to keep a highlight writes its slices out.

## Rules that must always hold
1. My clip plays: it starts at a key frame at or before the moment that I asked for, and has every
   picture from there to its end.
2. My clip has the sound that goes with its pictures.
3. A clip that I saved stays exactly as it was until I release it, whatever is recorded, and
   whichever other clips are released.
4. Saving clips never leaves me with less live history than I reserved. A clip that would is
   refused, and the refusal changes nothing.
5. Footage that's in several clips is stored once, and I get its room back when the last of them is
   released.
6. When the store says that it has so many seconds of live history, I can replay any of them.

## Other rules
- A clip includes both of its ends, and is refused, not shortened, if either is outside live history.
- A clip has each sound that overlaps its span, whole, so its first sound may start just before the
  key frame.
- Live history ends where both tracks have arrived. It waits for sound for up to `max_lag`, and then
  goes on in silence. Sound that comes later than that is rejected.
- With B-frames, a clip may end with a few pictures that are shown after its span, and have no sound.
  It leaves out the frames that are shown before its key frame, or decoded before it.
- Frames are rejected before the first key frame, and from a rejected picture to the next key frame.
  A clip across such a gap still plays.
- An empty packet is rejected, and only counts as a rejected picture if it's a key frame.
- A packet is rejected if it's larger than all the unpinned chunks but one.
- In measuring the camera, more than a second from one picture to the next is a pause.
- A clip that needs no chunk beyond those already pinned is never refused for lack of room.
- A clip's number is never reused. Playing or releasing a released clip fails with `NotSaved`.
