# Notes

## Rules that must always hold
1. A sprite is on the same rows for both of my eyes, and its two copies are apart by exactly the shift that I assigned to its depth.
2. Nearer sprites cover farther ones, in both eyes.
3. Whatever I do to the mirrors, between frames or at a pause, a frame ends either lit, with exactly the right pictures, or black in both eyes. If either mirror loses synchronization, both go dark in that same frame. One eye is never lit alone, though in a slow frame one eye's sweep may be ahead.
4. While the mirrors are in step, apart from the two frames that it takes to relock, I see the picture, however the swing has drifted.
5. The viewer keeps only two columns for each eye, and builds each one just before its flash. Those are the two that I see at a pause. A picture so far belongs to the eye, and doesn't count.
6. What I do to a mirror is done to that mirror, and changes nothing else, except that a slow frame is judged again at once. Knocks add up.
7. Both mirrors move on once in every frame, whether it's lit or dark. In a slow frame that's at the finish, from the swing and lag that they have then.
8. However I cut a frame into steps, and whenever I look, an undisturbed frame gives the same pictures and status as a whole one, and leaves the mirrors and relocking the same.
9. No other frame can begin on a viewer until its slow frame is finished.
10. Marking a sprite changes nothing but where it is, so other sprites may still cover it. It slides no further than it needs to, and not at all if it's already whole in both eyes. The two directions are decided separately, so art 385 wide still slides up or down, even if that leaves it out of sight.
    - Up or down, I see all of its rows if its art is no higher than the picture. Otherwise it doesn't slide that way.
    - Sideways, I see as many of its columns as any position could show, counting both eyes together, if its art is no wider than the picture and its shift is under 384 either way. That's all of them whenever there's room without breaking rule 1. Otherwise it doesn't slide that way.

## Other rules
- Shifts needn't shrink with distance.
- The left eye sees a sprite at x plus half its shift, rounded up. The right eye sees it at x minus half, rounded down.
- A sprite may be anywhere. Whatever is outside after any slide is clipped, for each eye separately. Its depth needs a shift even if it's out of sight.
- Shade 0 is black, and covers what's behind it. Only a clear pixel doesn't.
- The two columns limit the viewer's pixels. During a frame it also holds an index of which sprites cross each column, which takes about 100 bytes a sprite.
- Building a column takes 8 simulated microseconds, however many sprites cross it. No sprite is ever dropped.
- A new viewer is already in step, so its first frame is lit.
- A mirror whose period is off slips by that much in each frame, before its drive halves the lag. So it settles about that far from the beat.
- A lag is measured to the nearest beat, so a knock of a whole frame changes nothing.
- A slow frame shows the sprites that it started with, whatever the caller does to its own list.
- The next column is being built until 8 µs after the last flash really happened, whatever a new table says of that flash.
- Any fault at a pause loses the frame, even a relocking one or one whose last column has flashed. It keeps the faults of that moment.
- A relocking frame has no flash that's due, so only the four faults can lose it.
