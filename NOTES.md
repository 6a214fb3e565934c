# Notes

## Open questions about the spec
- **Is a depth's shift for each eye, or between the eyes?** It's taken to be the whole distance between the two eyes' copies, so that odd shifts are possible. Each eye gets half.
- **Who assigns the shifts?** The caller does, with one number for each depth. They needn't shrink with distance, though the picture is only comfortable if they do.
- **What is losing synchronization?** It's taken to mean that a mirror's sensor is silent, or shows a swing that's off the frame clock's pace or beat, or too fast for the columns to be built.
- **Can a mirror be disturbed partway through a picture?** No. The simulation moves a frame at a time, so a frame is either whole in both eyes or dark in both.
- **Should the picture come back as soon as the mirrors are in step?** It waits for two good frames, so that a mirror on the edge of losing step doesn't make it flicker. The alternative is to light the first good frame.
- **Do the two columns limit everything that the viewer holds?** They're taken to limit its pixels. During a frame it also holds an index of which sprites cross each column, which takes about 100 bytes a sprite. Without that, every column would have to look at every sprite.

## Rules that must always hold
1. A sprite is on the same rows for both of my eyes.
2. Its two copies are apart by exactly the shift that I assigned to its depth.
3. Nearer sprites cover farther ones, in both eyes.
4. If either mirror loses synchronization, both of my eyes go dark in that same frame. One eye is never lit alone.
5. While the mirrors are in step, apart from the two frames that it takes to relock, I see the picture, with every column in its place, however the swing has drifted.
6. The viewer keeps only two columns for each eye, and builds each one just before its flash.
7. What I do to a mirror is done to that mirror, and changes nothing else. Knocks add up.
8. Both mirrors move on in every frame, whether it's lit or dark.

## Other rules
- At one depth, a later sprite in the list covers an earlier one.
- Shade 0 is black, and covers what's behind it. Only a clear pixel doesn't.
- The left eye sees a sprite at x plus half its shift, rounded up. The right eye sees it at x minus half, rounded down.
- A sprite may be anywhere, and is clipped at the screen's edges for each eye separately. Its depth needs a shift even if it's out of sight.
- A new viewer is already in step, so its first frame is lit.
- A mirror whose period is off slips by that much in each frame, before its drive halves the lag. So it settles about that far from the beat.
- A lag is measured to the nearest beat, so a knock of a whole frame changes nothing.
- A mirror with several faults is reported with the first in README.md's table.
- Building a column takes 8 simulated microseconds, however many sprites cross it. No sprite is ever dropped.
- A swing's reach is from 0 to 1,000,000,000 and its period from 1 to 1,000,000,000, so that times fit the sensor's 32 bits.
