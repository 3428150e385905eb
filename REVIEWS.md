# Reviews

## 2027-01-08, at 1c72af4
### What I tried
- README.md's example from another project, by `stet add`, the demo and the eight-hour tournament.
- 20,000 random recordings, with 270,000 marks, 390,000 trims and 42,000 bookings, checking clips
  byte for byte against a list of my own. They had B-frames, early and late sound, pauses, chunks of
  1 to 2,000 bytes, and clocks that start below zero or 55 years in. Half also had surges, bad stamps,
  and empty or huge packets. The other half kept their reserve and their bookings, and had just the
  room that I worked out. No clip was wrong, and the store never panicked.
- Steady cameras that are busier than their settings, with large key frames. That found the bug.
- 32,000 bookings with the same span (1.4 s in all), and a 20-minute clip in a 2 GiB store, with
  chunks from 16 MiB down to 188 bytes. The slowest trim, with the smallest chunks, took 1.4 s.
- The gaps that README.md and NOTES.md name. Those that could hurt are listed below.

### Bug: a mark is accepted that cuts a steady camera's live history below the reserve
**Input.** A store has 256 chunks of 128 KiB, a 45 s reserve, a peak of 150,000 bytes a second, a
10 s key frame interval and a 10 s longest jump. Every 40 ms from 0, record a picture and then a sound
of 600 bytes with the same time, each lasting 40 ms. The pictures at multiples of 10 s are key frames
of 400,000 bytes, and the others are frames of 4,000. That averages 155,000 bytes a second, and never
changes. Film up to but not including 300 s, call `mark(100s, 259s)`, and film on to 600 s.

**The right answer** is `NoRoom`, or else live history that stays at 45 s or more. SPEC.md says that a
clip is refused if keeping it would cut live history below the reserve, as does rule 4 of NOTES.md.
The camera is over its peak, but it didn't get busier after the mark. README.md says that such a
camera is judged by its real rate, and that a steady one keeps its reserve. No packet is rejected.

**What it did.** The mark is accepted. Live history is 44.92 s at 314.92 s, and keeps dipping below
the reserve, to as little as 44.56 s. Without the mark it's never under 204 s.

The shortfall is larger with no sound. Set the peak to 130,000, film up to but not including 309 s,
and call `mark(110s, 291s)`. That's accepted, and live history falls to 42.6 s. It's under 45 s for
44 of the next 291 seconds.

### Gaps for the owner to decide
These follow from the rules as they're written, so I don't count them as bugs. I saw each one with
README.md's settings, a picture of 60,000 bytes and a sound of 600 every 40 ms, and a key frame every
2 s. The worst come first.

1. **One clock glitch on both tracks stops replays for as long as the glitch was large.** At 60 s,
   offer a sound and then a key frame, both stamped 3,660 s. The second is believed, and every good
   packet is then rejected. Live history says 3,659 s, and a mark from 800 to 820 s succeeds, with
   only the footage from 58 to 60 s. If the key frame comes first, later pictures are accepted, but
   by 900 s there's no live history at all. There's none either if a store's first packet is a sound
   that's stamped an hour ahead.
2. **A booking can be `:saved` with its try missing.** At 60 s, book 50 to 68 s, and offer one frame
   stamped 69 s, which is within the longest jump. The booking is saved as 50 to 68 s, with nothing
   after 60 s, and the next 10 s of pictures are rejected.
3. **Clips can be silent, and only `record` says so.** Every sound is rejected if sound is steadily
   `max_lag` behind. So it is if sound is 0.8 s ahead and `longest_jump` is 0.5 s, though `max_lag`
   allows that lead and `Store.new` accepts those settings. One sound that's wrongly said to last
   10 s costs the next 249.
4. **A camera that gets busier takes the reserve.** With 161 chunks, mark 10 to 35 s, and later send
   pictures of 160,000 bytes. Live history falls to 30 s, of the 60 s reserved.
5. **A clip can release another store's.** With two cameras, mark 10 to 35 s in each one's store.
   Giving the first clip to the second store's `release` drops that store's clip, with no failure.
6. **A picture that's delivered twice costs up to 2 s.** Repeat the key frame at 60 s, and the next
   49 frames are rejected, though the store has all that they need.
7. **The kick-off after half time loses 2 s of pictures.** Pause from 60 to 180 s. The first 50
   pictures are rejected, and a mark from 180.5 s starts at 58 s, in the first half.
8. **The last moments of a recording can't be saved.** With sound 0.8 s behind and the last picture at
   59.96 s, a booking that's stopped ends at 59.16 s.

## 2027-01-08, at 97bf972
### What I tried
I looked where the review above didn't, mostly at how recording recovers from a fault or a pause. The
code hasn't changed, so its bug and its gaps still stand.
- 18,000 random recordings with one bad stamp each, at 25 to 60 pictures a second, with sound early,
  late or in batches, and a longest jump of 0.2 to 10 s. That showed bug 1 at 0.2 and 0.5 s.
- Half time with B-frames, with sound that goes on, with sound whose clock has restarted, and with a
  camera that resumes between key frames. That found bug 2, and the gaps below.
- Misuse from another project. Keeping slices across a change to the store, recording a clip into its
  own store while playing it, forging a clip and copying a store all fail to compile.
- A nine-minute clip, played by `slice` while recording (27,782 slices in 0.14 s), and recorded whole
  into a second store. Also extreme indexes and booking ends, and `stet release`, which passed.

Below, unless I say otherwise, a store has README.md's settings. To film is to record, every 40 ms,
a picture of 60,000 bytes and then a sound of 600, each lasting 40 ms, with key frames at multiples
of 2 s. The end of a stretch of filming isn't included.

### Bug 1: with a short longest jump, one bad stamp costs every later picture
**Input.** Set `longest_jump` to 0.5 s. Stamp each sound 0.8 s before the picture that it follows,
which `max_lag` allows. Film from 0 to 61 s, offer one frame stamped 3,661 s, and film on to 900 s.

**The right answer** is to lose that frame and the 25 up to the key frame at 62 s, as happens with a
longest jump of 10 s. Rule 7 of NOTES.md and README.md's "Bad time stamps" both promise it, for any
longest jump. Without the bad stamp, these settings reject nothing.

**What it did.** All 20,975 later pictures are rejected, each key frame as `:too_far_ahead`, while all
the sound is accepted. Live history still ends at 60.96 s, `mark(800s, 820s)` fails, and a booking of
50 to 70 s is still waiting. Each rejection does fit README.md's definition of too far ahead, so that
definition and rule 7 disagree here. This isn't gap 3 above, where sound is lost from the start.

In place of the bad stamp, a repeated frame or a pause from 60 to 180 s does the same. If filming
starts between key frames, there's never any live history. The bad stamp also does it with a longest
jump of 1 s, if the sound is 0.97 s behind, or 0.88 s behind pictures with a `decode_lead` of 0.12 s.

### Bug 2: with B-frames, half time can leave an empty store with no room for a minute
**Input.** Pictures have a `decode_lead` of 80 ms, and each sound has its picture's decode time. Film
from 0 to 300 s, and pause. Then offer these, in which the two pictures take their decode times from
before the pause, as they do if an encoder gives each the time of the picture two before it:
- a sound at 419.88 s, which is rejected as the pause's first packet
- a key frame at 420 s with a `decode_lead` of 120.08 s, and a sound at 419.92 s
- a frame at 420.04 s with the same lead, and a sound at 419.96 s

Film from 420.08 to 450 s, and call `mark(435s, 445s)`.

**The right answer** is a clip. Nothing is pinned, every picture was accepted, and the camera has
filmed at the same rate throughout, with a key frame every 2 s. Those two leads are over `max_lag`,
but README.md says that pauses are left out in measuring a camera. With leads of 80 ms on those two,
the room is 132, the mark is saved, and live history stays well above the reserve.

**What it did.** The mark fails with `NoRoom { needed: 17, room: 0 }`. The room is still 0 at 486 s,
and is 132 again at 487 s. It's the same with no longest jump. I had no real encoder to try.

### More gaps for the owner to decide
9. **If the sound's clock restarts, the next half time ends the pictures too.** At 60 s, let the
   sound's times start again from 0, and add no offset. Pictures are still accepted. Pause from 420 to
   540 s, and film to 960 s. None of those 10,500 pictures is accepted, with a longest jump of 10 s.
10. **A microphone that's left on between matches takes the reserve.** With 161 chunks and
    uncompressed sounds of 7,680 bytes, mark 10 to 31 s at 60 s, and film to 420 s. Record only sound
    until 1,020 s, and then film again. Live history falls to 7.64 s, of the 60 s reserved. With
    sounds of 600 bytes, the reserve was kept.
11. **A camera that resumes between key frames takes some of the reserve.** Set a peak of 1,515,000, a
    10 s key frame interval and no longest jump, and send key frames at multiples of 10 s. At 200 s,
    mark 40 to 143 s. Pause from 400 to 520.04 s. Nothing is rejected, but live history falls to 53 s.
    README.md's "only tested" list says that the reserve is kept after a pause, with no such limit.
