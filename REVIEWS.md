# Reviews

## 2027-01-09, after "Keep a label in view"
**No bug found.**

### What I tried
All of it was from an outside package that added this one.
- I compared 10,000 frames and 26,000 looks with a separate model in Python, and none differed. They mixed whole, slow and refused frames, marked and unmarked sprites, ties in depth, art about as wide or tall as the picture, the largest and smallest positions and shifts, and upsets at each fault's edge, between frames and at pauses. The model follows NOTES.md on the two questions below, and copies the sensor's rounding and its limit for `:too_fast`.
- Art with no width or no height, text with CR LF, blank lines, a byte order mark or other letters, and drawing functions that have state or use a port. That caller also passes `stet release`.
- A viewer copied in mid-frame, and eight tasks with their own viewers and the same art.
- A million sprites, whether tied, marked or each at its own depth, take about a second or less. Art of 8,000 by 8,000 is read in half a second.
- README.md's three examples and its limits for `:too_fast` are right. test/every_swing.stet passes. Go's GIF reader decodes all four films, and the two pictures of slow.gif that I looked at match their captions.

### For the owner to decide
These are deliberate, but could hurt a user. The first three are the open questions in NOTES.md.
1. **A marked sprite that fits the picture can stay wholly out of sight.** With a shift of 4, marked art 380 wide at x = 1000 is whole in both eyes, but art 381 wide there is seen by neither. At x = 50 the eyes see 332 and 336 of its columns, where a slide could show 381 and 379. The ticket only excuses art that's wider than the picture. Should it slide as far in as it can?
2. **A marked sprite moves for an eye that already saw all of it.** With a shift of 4, marked `123` at x = 0 begins in columns 4 and 0, where the ticket's words give 2 and 0. The ticket's answer would break SPEC.md's exact shift, so I'd keep this.
3. **Giving a marked sprite new art drops its mark,** with no warning, so a label whose text changes is cut off again unless the caller marks each new text. README.md says so.
4. **A number that's out of range panics in the caller.** I saw it with `step(-1)`, a period of 0 and `get(-1, 0)`, each worked out at run time. A presenter's "step to this time" would do it once that time had passed. README.md's list of panics left this out, and the next commit adds it.
