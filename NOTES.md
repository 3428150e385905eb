# Notes

## Open questions about the spec
- **How many bytes is the reserved minimum?** It's a time, and a clip costs bytes of footage that
  hasn't been recorded yet. So the caller says how busy the camera can get, and the store keeps that
  many chunks free of clips.
- **May a clip reach into the future?** The spec doesn't say. A saved clip never changes, so one
  whose end hasn't been recorded is refused, and the caller marks it a moment later.
- **Must clips outlive the program?** The spec names no disk, so the store is in memory. A program
  that wants to keep a highlight writes its slices out.

## Rules that must always hold
1. My clip plays: it starts at a key frame at or before the moment that I asked for, and has every
   picture from there to its end.
2. My clip has the sound that goes with its pictures.
3. A clip that I saved stays exactly as it was until I release it, whatever is recorded, and
   whichever other clips are released.
4. Saving clips never leaves me with less live history than I reserved. A clip that would is
   refused, and the refusal changes nothing.
5. Footage that's in several clips is stored once, and I get its room back when the last of them is
   released.
6. When the store says that it has so many seconds of live history, I can replay any of them.
