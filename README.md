# mirrorscope

This package simulates a stereo viewer, to show how two flat pictures become depth. You give it sprites with depths, and it gives you the picture that each eye would see.

Each eye has just one column of 224 lights, and a swinging mirror that sweeps it across the view. The lights flash 384 times in a sweep, and each column is built just before its flash. The flashes are timed by the mirror's sensor, so the picture holds still while a mirror drifts. If either mirror loses step, both eyes go dark.

## See it first
Run the demo from this folder. It films an aquarium through the viewer, and saves four films that a browser can open.

    stet build demo/main.stet -o tmp/demo && tmp/demo

- **wiggle.gif** flips between the eyes, so you see the depth without glasses.
- **glasses.gif** is for red and cyan glasses, with red on the left. It goes dark when a mirror is knocked.
- **pair.gif** has the two flat pictures side by side.
- **slow.gif** shows the pictures being built in slow motion, with captions.

## Showing a frame
Add the package to your project with `stet add PATH/TO/THIS/FOLDER toys/mirrorscope`. This program prints the start of each eye's top row.

```stet
import toys/mirrorscope { Art, Sprite, Viewer }

fn main() {
  // At depth 0 the eyes' copies are 4 columns apart, and at depth 1 they coincide.
  var viewer = Viewer.new([4, 0])
  frame = viewer.show([
    Sprite { art: Art.parse("fff"), x: 4, y: 0, depth: 0 },
    Sprite { art: Art.parse("123456789ab"), x: 0, y: 0, depth: 1 },
  ])

  for picture in [frame.left, frame.right] {
    Console.print(picture.to_rows()[..11].map(shade => shade.hex(1)).join(""))
  }
}
```
```text
123456fffab
12fff6789ab
```

`Viewer.new` takes a shift for each depth, nearest first. A shift is how many columns further right the left eye sees a sprite than the right eye does, so a positive one stands out of the screen. Nearer sprites cover farther ones, and at one depth a later sprite covers an earlier one.

`Art.parse` reads a line for each row, in which a hex digit is one of 16 shades and a dot is clear. `Art.draw(width, height, pixel)` asks your function for each pixel's shade instead, or none for clear. It asks once for each, down one column and then the next.

`show` runs one frame of 20 ms, and returns its `left` and `right` pictures and its `status`. It fails if a sprite's depth has no shift. You read a picture's 384 by 224 shades with `get(x, y)`, `column(x)`, `to_rows()` or `is_black()`.

A sprite is cut off at the edges, unless you mark it by giving it `art.kept_in_view()`. A marked sprite slides in just far enough to be whole in both eyes, clear pixels included. Its two copies slide together, and other sprites can still cover it. If the copies can't both be whole, it slides just far enough to show as many columns as it can, counting both eyes together.

The mark belongs to the copy of the art that `kept_in_view()` returns, so if you change a sprite's art, mark the new art too. `art.is_kept_in_view` reads the mark, and `kept_in_view(false)` returns a copy without it.

## Playing with the mirrors
You can upset either mirror, between frames or in the middle of one.

- `viewer.knock(eye, delay)` makes it late by some microseconds. It halves its lag in each frame after that.
- `viewer.set_swing(eye, Swing { reach, period })` changes how far it swings from the middle, which is 300 columns at first, and how long a swing takes, which is 20,000 µs.
- `viewer.set_sensor_covered(eye, is_covered)` blinds its sensor, or uncovers it.

A table of flash times, which `viewer.flash_times(eye)` returns, makes up for all this until the mirror has a fault. Then both eyes go dark, and the status is `:lost`, with each mirror's first fault from the list below. The next two good frames are `:relocking` and still dark, and after that they're `:lit` again.

| Fault | When a mirror has it |
|-|-|
| `:no_signal` | Its sensor is covered, or its reach is 224 or less. |
| `:off_pace` | Its period is outside 19,600 to 20,401 µs. |
| `:off_beat` | It's over 500 µs early or late. |
| `:too_fast` | It swings so wide that there mightn't be 8 µs to build each column. That's a reach above 394 at the usual period, and the limit is from 387 to 400 at others. The limit can waver by a column, so a reach of 394 is lit at 20,002 and 20,004 µs, but too fast at 20,003. |

To watch a frame being built, run it as a slow frame. `start` takes the same sprites as `show`, and `step` moves the clock on by some microseconds, as far as 20,000, making the flashes that it reaches. `finish` runs what's left, and returns the frame.

```stet
import toys/mirrorscope { Art, Sprite, Viewer }

fn main() {
  var viewer = Viewer.new([0])
  viewer.start([Sprite { art: Art.parse("123456789ab") }])
  viewer.step(12_838)

  eye = viewer.look().left
  row = eye.picture.to_rows()[..11].map(shade => shade.hex(1)).join("")
  Console.print("{eye.flashed} columns have flashed: {row}")
  if eye.next is some(next) { Console.print("column {next.number} is due at {next.due}") }

  viewer.knock(:right, 2000)
  Console.print("left eye dark too: {viewer.finish().left.is_black()}")
}
```
```text
4 columns have flashed: 12340000000
column 4 is due at 12851
left eye dark too: true
```

`look` returns a copy of the `time`, the `status` and each eye's progress. That has the column that the mirror points at (`mirror_at`), the `picture` so far, and the `last` and `next` columns with their `lights`. The next has no lights until it's built, 8 µs after the last flash or the start. While the frame isn't lit, nothing flashes, both pictures are black, and there's no `last` or `next`.

An upset at a pause takes effect at once, and the remaining flashes follow the corrected table. A fault loses the frame for good, and turns both pictures wholly black. A mirror is then also `:too_fast` if its next flash would be due at or before the present time, or before that column is built.

## Limits
- A marked sprite doesn't slide sideways if its art is over 384 wide, or if its shift is 384 or more either way. It doesn't slide up or down if its art is over 224 high. It still slides in the other direction.
- `show` and `start` panic while a slow frame is unfinished, and `step`, `look` and `finish` panic while none is. `viewer.is_mid_frame()` tells you which it is.
- Your code panics if it passes a negative step, a reach outside 0 to 1,000,000,000 or a period outside 1 to 1,000,000,000, or if it asks a picture for a pixel or a column outside its edges.
- On one core of a Xeon, bench/main.stet measures about 0.07 ms a frame for 100 sprites of 32 by 32, and 35 ms for 100,000 of 8 by 8. Running a frame in 20,000 steps adds under 0.2 ms.
- A `look` copies both pictures, so looking after every microsecond adds up to about 150 ms a frame. Allow 300 ms if you also compare both whole pictures with the previous look's each time.

## What's proved
The compiler proves these rules for the calls that return, and takes the standard library's claims on trust. The proofs leave out the trigonometry. So **every rule about what a lit picture shows assumes that each flash lands on its own column,** which is only tested.

- **The pictures are right.** In a lit frame, every pixel is that of the nearest sprite there, or black if there's none. Each sprite is on the same rows for both eyes, and its copies are exactly its depth's shift apart. Art that `Art.parse` accepts has its text's pixels.
- **Marked sprites stay in view.** Within the limits above, one slides to the nearest place where it's whole, or else where it has the most columns between the pictures' sides. Marking changes nothing but where it is.
- **The eyes go dark together.** A frame that isn't lit is black in both eyes. A frame is lost if either mirror has no signal, is off pace or is off the beat, and a mirror is blamed for one of those three only if it has it.
- **The mirrors recover.** An upset leaves the other mirror alone, and both move on once in every frame. One that's left alone, and isn't off pace, is back on the beat within seven frames.
- **The viewer keeps two columns for each eye.** No column is built until all those before it have flashed, a look shows those same two, and no other part of a picture is kept for the next frame. The proof doesn't rule out a further copy of a column during a frame.
- **Slow frames agree with whole ones.** However an undisturbed frame is cut into steps, it ends as a whole one does. After any upsets, it ends either lit, with the right pictures, or black in both eyes.
- **Only bad input is refused.** A frame is refused exactly when a sprite's depth has no shift, and the viewer is then unchanged. `Art.parse` refuses a text exactly when it isn't a rectangle of hex digits and dots.
- **Frames end, and panic only in known places.** Given enough memory and numbers in range, `show`, `start`, `step` and `finish` always end. They, `look` and the three upsets can only panic if they're called out of turn, or in three range checks on the results of trigonometry.

`stet prove --list-claims` prints every claim in full.

## What's only tested
- Every flash lands on its own column, at least 8 µs after the last, and within its frame. test/every_swing.stet tries every period that's in step with every reach up to 2,000, and a proof extends that to every lag that's in step. Wider reaches are sampled, and are all too fast.
- A swing is too fast just where the table of faults says. So it's only tested that a healthy viewer lights up, and that the picture comes back once the mirrors have settled.
- The sensor's times and the mirror's path follow a sine, and the three range checks always pass.
- In a look, `mirror_at` is where the mirror points, and the picture so far is the scene up to the last flash.
- `Art.draw` asks your function for the pixels in the order given above, and keeps its answers.

The tests also compare the pictures, and all that a look shows, with plain versions of the viewer, on generated scenes, steps and upsets.
