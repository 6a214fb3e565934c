# Notes

## Open questions about the spec
- **Should a marked sprite slide in one eye alone?** The ticket slides it for the eye that would lose part of it, but that would change the distance between its copies, which rule 2 forbids. So both copies slide together, just far enough to be whole in both eyes. With a shift of 4, marked `123` at x = 0 begins in columns 4 and 0, and not in 2 and 0. This only matters at the sides, at a depth whose shift isn't 0.
- **What if the art fits the picture, but its two copies don't both fit?** That's when its width and the size of its shift add up to more than 384. No slide makes it whole in both eyes, so it isn't slid sideways, just like art that's too wide. The alternative is to slide it until one eye sees all of it.
- **Is it all right that the mark is on a sprite's art?** A caller writes `Sprite { art: label.kept_in_view() }`. A new field on Sprite would stop today's programs from building, wherever they take one apart as `Sprite { art, x, y, depth }`. The cost is that the mark goes wherever that copy of the art does, so a sprite that's given other art has that art's mark.

## Rules that must always hold
1. A sprite is on the same rows for both of my eyes.
2. Its two copies are apart by exactly the shift that I assigned to its depth.
3. Nearer sprites cover farther ones, in both eyes.
4. If either mirror loses synchronization, both of my eyes go dark in that same frame. One eye is never lit alone, though in a slow frame one eye's sweep may be ahead.
5. While the mirrors are in step, apart from the two frames that it takes to relock, I see the picture, with every column in its place, however the swing has drifted.
6. The viewer keeps only two columns for each eye, and builds each one just before its flash. A picture so far belongs to the eye, and doesn't count.
7. What I do to a mirror is done to that mirror, and changes nothing else, except that a slow frame is judged again at once. Knocks add up.
8. Both mirrors move on once in every frame, whether it's lit or dark. In a slow frame that's at the finish, from the swing and lag that they have then.
9. However I cut a frame into steps, and whenever I look, an undisturbed frame gives the same pictures and status as a whole one, and leaves the mirrors and relocking the same.
10. Whatever I do at a pause, the frame finishes either lit, with exactly the right pictures, or black in both eyes.
11. The columns that I see at a pause are the viewer's real two, and nothing is built further ahead.
12. No other frame can begin on a viewer until its slow frame is finished.
13. I see all of a marked sprite whenever there's room for it, apart from what other sprites cover. There's room when it can be whole in both eyes without breaking rule 2.
14. A marked sprite that's already whole in both eyes doesn't move.
15. Marking a sprite changes where that sprite is, and nothing else.

## Other rules
- A depth's shift is the whole distance between the two eyes' copies. Shifts needn't shrink with distance.
- The two columns limit the viewer's pixels. During a frame it also holds an index of which sprites cross each column, which takes about 100 bytes a sprite.
- At one depth, a later sprite in the list covers an earlier one.
- Shade 0 is black, and covers what's behind it. Only a clear pixel doesn't.
- The left eye sees a sprite at x plus half its shift, rounded up. The right eye sees it at x minus half, rounded down.
- A sprite may be anywhere. Whatever is outside after any slide is clipped, for each eye separately. Its depth needs a shift even if it's out of sight.
- A marked sprite slides in from any distance, just far enough for its art's whole rectangle to be in both pictures. Sideways and up or down are decided separately, and it doesn't slide in a direction that has no room.
- A new viewer is already in step, so its first frame is lit.
- A mirror whose period is off slips by that much in each frame, before its drive halves the lag. So it settles about that far from the beat.
- A lag is measured to the nearest beat, so a knock of a whole frame changes nothing.
- A mirror with several faults is reported with the first in README.md's table.
- Building a column takes 8 simulated microseconds, however many sprites cross it. No sprite is ever dropped.
- A swing's reach is from 0 to 1,000,000,000 and its period from 1 to 1,000,000,000, so that times fit the sensor's 32 bits.
- A slow frame shows the sprites that it started with, whatever the caller does to its own list.
- A column has flashed once the clock reaches its time. The next is being built until 8 µs after that flash really happened, whatever a new table says of it, or until 8 µs for column 0.
- At a pause, an upset mirror is judged by the four faults. If it has none, its remaining flashes follow its corrected table, but it's too fast if the next would be due at or before the present time, or before that column is built.
- Any fault at a pause loses the frame, even a relocking one or one whose last column has flashed. It stays lost, with the faults of that moment.
- A relocking frame has no flash that's due, so only the four faults can lose it.
