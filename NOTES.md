# Notes

## Open questions about the spec
None.

## Rules that must always hold
1. A sprite is on the same rows for both of my eyes.
2. Its two copies are apart by exactly the shift that I assigned to its depth.
3. Nearer sprites cover farther ones, in both eyes.
4. If either mirror loses synchronization, both of my eyes go dark in that same frame. One eye is never lit alone, though in a slow frame one eye's sweep may be ahead.
5. While the mirrors are in step, apart from the two frames that it takes to relock, I see the picture, with every column in its place, however the swing has drifted.
6. The viewer keeps only two columns for each eye, and builds each one just before its flash. A picture so far belongs to the eye, and doesn't count.
7. What I do to a mirror is done to that mirror, and changes nothing else, except that a slow frame is judged again at once. Knocks add up.
8. Both mirrors move on once in every frame, whether it's lit or dark. In a slow frame that's at the finish, from the swing and lag that they have then.
9. However I cut a frame into steps, and whenever I look, an undisturbed frame gives the same pictures and status as a whole one, and leaves the mirrors and relocking the same.
10. Whatever I do at a pause, the frame finishes either lit, with exactly the right pictures, or black in both eyes.
11. The columns that I see at a pause are the viewer's real two, and nothing is built further ahead.
12. No other frame can begin on a viewer until its slow frame is finished.
13. I see all of a marked sprite whenever there's room for it, apart from what other sprites cover. There's room when it can be whole in both eyes without breaking rule 2.
14. A marked sprite that's already whole in both eyes doesn't move.
15. Marking a sprite changes where that sprite is, and nothing else.
16. If its art is no wider than the picture, and its shift is under 384 either way, I see as many of a marked sprite's columns as any position could show, counting both eyes together, and apart from what other sprites cover.
17. A marked sprite moves no further than rules 13 and 16 need.

## Other rules
- A depth's shift is the whole distance between the two eyes' copies. Shifts needn't shrink with distance.
- The two columns limit the viewer's pixels. During a frame it also holds an index of which sprites cross each column, which takes about 100 bytes a sprite.
- At one depth, a later sprite in the list covers an earlier one.
- Shade 0 is black, and covers what's behind it. Only a clear pixel doesn't.
- The left eye sees a sprite at x plus half its shift, rounded up. The right eye sees it at x minus half, rounded down.
- A sprite may be anywhere. Whatever is outside after any slide is clipped, for each eye separately. Its depth needs a shift even if it's out of sight.
- Sideways and up or down are decided separately, so a marked sprite that's too large to slide one way still slides the other, even if that leaves it out of sight.
- A new viewer is already in step, so its first frame is lit.
- A mirror whose period is off slips by that much in each frame, before its drive halves the lag. So it settles about that far from the beat.
- A lag is measured to the nearest beat, so a knock of a whole frame changes nothing.
- A mirror with several faults is reported with the first in README.md's table.
- Building a column takes 8 simulated microseconds, however many sprites cross it. No sprite is ever dropped.
- A swing's reach is from 0 to 1,000,000,000 and its period from 1 to 1,000,000,000, so that times fit the sensor's 32 bits.
- A slow frame shows the sprites that it started with, whatever the caller does to its own list.
- A column has flashed once the clock reaches its time. The next is being built until 8 µs after that flash really happened, whatever a new table says of it, or until 8 µs for column 0.
- At a pause, an upset mirror is judged by the four faults. If it has none, its remaining flashes follow its corrected table, but it's too fast if the next would be due at or before the present time, or before that column is built.
- Any fault at a pause loses the frame, even a relocking one or one whose last column has flashed. It stays lost, with the faults of that moment.
- A relocking frame has no flash that's due, so only the four faults can lose it.
