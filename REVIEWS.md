# Reviews

## 2027-01-09, after "Keep a label in view"
**No bug found.**

### What I tried
All of it was from an outside package that added this one.
- I compared 10,000 frames and 26,000 looks with a separate model in Python, and none differed. They mixed whole, slow and refused frames, marked and unmarked sprites, ties in depth, art about as wide or tall as the picture, the largest and smallest positions and shifts, and upsets at each fault's edge, between frames and at pauses. The model follows NOTES.md on the two questions below, and copies the sensor's rounding and its limit for `:too_fast`.
- Art with no width or no height, text with CR LF, blank lines, a byte order mark or other letters, and drawing functions that have state or use a port. That caller also passes `stet release`.
- A viewer copied in mid-frame, and eight tasks with their own viewers and the same art.
- A million sprites, whether tied, marked or each at its own depth, take about a second or less. Art of 8,000 by 8,000 is read in half a second.
- README.md's three examples and its limits for `:too_fast` are right. test/every_swing.stet passes. Go's GIF reader decodes all four films, and the two pictures of slow.gif that I looked at match their captions.

### For the owner to decide
These are deliberate, but could hurt a user. The first three are the open questions in NOTES.md.
1. **A marked sprite that fits the picture can stay wholly out of sight.** With a shift of 4, marked art 380 wide at x = 1000 is whole in both eyes, but art 381 wide there is seen by neither. At x = 50 the eyes see 332 and 336 of its columns, where a slide could show 381 and 379. The ticket only excuses art that's wider than the picture. Should it slide as far in as it can?
2. **A marked sprite moves for an eye that already saw all of it.** With a shift of 4, marked `123` at x = 0 begins in columns 4 and 0, where the ticket's words give 2 and 0. The ticket's answer would break SPEC.md's exact shift, so I'd keep this.
3. **Giving a marked sprite new art drops its mark,** with no warning, so a label whose text changes is cut off again unless the caller marks each new text. README.md says so.
4. **A number that's out of range panics in the caller.** I saw it with `step(-1)`, a period of 0 and `get(-1, 0)`, each worked out at run time. A presenter's "step to this time" would do it once that time had passed. README.md's list of panics left this out, and the next commit adds it.

## 2027-01-09, a second look at the same code
**No bug found.** I looked where the review above didn't, and its four points still stand.

### What I tried
- **Older programs.** A caller with 900 generated whole frames gives the same answers today as before marks (bb8185d) and before slow frames (58dc024). Callers that keep a viewer in a constant, share one among 100 tasks, or say `uses nothing` and `must only panic explicitly` still build and give the same answers. The films are the same byte for byte, and bench/main.stet is no slower, within its noise.
- **Flash times, without copying the sensor.** I checked the tables of all 135,949 swings that are in step against a plain cosine. Every flash is within 0.2 of a column from its column's middle, and at least 8 µs after the last. At the widest reach that's lit, a column takes 8.06 to 8.12 µs to pass, so the limit for `:too_fast` is safe and wastes little.
- **Other builds.** Those 900 frames, and 300 slow ones with marks and upsets, are the same with `--dev`, `--min`, `--no-avx512`, JavaScript and Wasm. The slow ones drop their art as they start, and Valgrind reports nothing for them.
- **Long runs and odd sizes.** 100,000 slow frames take no more memory than 2,000. Upsetting the mirrors, without changing them, at each of a frame's 20,000 steps takes about 0.1 s and changes nothing, even with 100,000 sprites. Art of 10,000,000 by 1 and of 1 by 100,000,000 is shown in under half a second.
- **The films.** Every frame of glasses.gif, pair.gif and wiggle.gif agrees with the others, with red on the left and both eyes dark together. In all 306 frames of slow.gif, the pictures and enlarged columns match pair.gif's, and its ten captions fit what's shown.
- **The demo's files.** I ran it twice, through links, with a folder in a film's place, and with a write cut short. Each failure is reported, and the write that was cut short left the earlier films whole.

### For the owner to decide
Both are small, and I'd leave the code alone.
1. **The limit for `:too_fast` wavers by one column.** With a reach of 394, periods of 20,002 and 20,004 are lit, but 20,003 is too fast, though it's slower than 20,002. The limit dips like that at 17 periods, so a mirror that drifts along it can go dark unexpectedly. It stays within README.md's 387 to 400.
2. **Looking after every step can cost more than README.md's "up to about 50 ms".** With 100 sprites, 20,000 rounds of `step(1)` and `look().left.flashed` took 100 to 150 ms here.
