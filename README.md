# mirrorscope

A simulated stereo viewer that shows how two flat pictures become depth. Each eye has one column of 224 lights, and a swinging mirror that sweeps it across the view. The lights flash 384 times in a sweep, at times worked out from the mirror's sensor, and each column is built just before its flash. You give it sprites with depths, and get back the picture that each eye would see.

## Using it
Add the package with `stet add PATH/TO/THIS/FOLDER toys/mirrorscope`.

```stet
import toys/mirrorscope { Art, Sprite, Viewer }

fn main() {
  // At depth 0 the eyes' copies are 4 columns apart, and at depth 1 they coincide.
  var viewer = Viewer.new([4, 0])
  sprites = [
    Sprite { art: Art.parse("fff"), x: 4, y: 0, depth: 0 },
    Sprite { art: Art.parse("123456789ab"), x: 0, y: 0, depth: 1 },
  ]

  frame = viewer.show(sprites)
  for picture in [frame.left, frame.right] {
    Console.print(picture.to_rows()[..11].map(shade => shade.hex(1)).join(""))
  }

  viewer.knock(:left, 2000)
  knocked = viewer.show(sprites)
  Console.print("both dark: {knocked.left.is_black() and knocked.right.is_black()}")
}
```
```text
123456fffab
12fff6789ab
both dark: true
```

| Call | What it does |
|-|-|
| `Art.parse(text)` | Reads art, a line for each row. A hex digit is one of 16 shades, and a dot is clear. |
| `Art.draw(width, height, pixel)` | Asks a function for each pixel's shade, or none for clear. It asks once for each, down one column and then the next. |
| `art.kept_in_view()` | Returns a copy that marks its sprite to be kept in view. `kept_in_view(false)` returns one that doesn't, and `art.is_kept_in_view` says which it is. |
| `Viewer.new(shifts)` | Assigns a shift to each depth, nearest first. It's how many columns further right the left eye sees a sprite than the right eye does, so a positive one stands out of the screen. |
| `viewer.show(sprites)` | Runs one frame of 20 ms, and returns its `left` and `right` pictures and its `status`. It fails if a sprite's depth has no shift. |
| `picture.get(x, y)`, `column(x)`, `to_rows()`, `is_black()` | Read a picture of 384 by 224 shades. |
| `viewer.set_swing(eye, Swing { reach, period })` | Changes how far a mirror swings from the middle (300 columns at first), and how long a swing takes (20,000 µs). |
| `viewer.knock(eye, delay)` | Makes a mirror late by some microseconds. It halves its lag in each frame after that. |
| `viewer.set_sensor_covered(eye, is_covered)` | Blinds a sensor, or uncovers it. |
| `viewer.flash_times(eye)` | Returns that mirror's corrected table of flash times. |

The table makes up for a mirror that drifts, until it has one of these faults. Then the status is `:lost`, with each mirror's fault, and both eyes go dark. They stay dark for two good frames more, whose status is `:relocking`.

| Fault | When |
|-|-|
| `:no_signal` | The sensor is covered, or the reach is 224 or less. |
| `:off_pace` | The period is outside 19,600 to 20,401 µs. |
| `:off_beat` | The mirror is over 500 µs early or late. |
| `:too_fast` | It swings so wide that there mightn't be 8 µs to build each column. That's a reach above 394 at the usual period. At others that are in step, the limit is from 387 to 400. It can waver by a column from one period to the next: a reach of 394 is lit at 20,002 and 20,004 µs, but too fast at 20,003. |

## Keeping a sprite in view
A sprite is cut off at the edges, unless you mark it. To do that, give it `art.kept_in_view()`. The art that you began with stays unmarked, and the two share their pixels. With a new viewer like the one above:

```stet
label = Sprite { art: Art.parse("123").kept_in_view(), x: -50, y: -9, depth: 0 }
frame = viewer.show([label])
for picture in [frame.left, frame.right] {
  Console.print(picture.to_rows()[..8].map(shade => shade.hex(1)).join(""))
}
```
```text
00001230
12300000
```

- A marked sprite slides in from any edge and any distance, just far enough to be whole in both eyes if there's room. Its size is its art's whole rectangle, clear pixels included.
- Its two copies slide together, so they stay their depth's shift apart. Near a side, it therefore moves for both eyes even if only one would have lost part of it.
- If its width and its shift, whether positive or negative, need more than 384 columns between them, its copies can't both be whole. It then slides sideways just far enough to show as many of its columns as it can, counting both eyes together, and stays put if it already shows that many. With a shift of 4, art 381 wide goes from x = 1000 to x = 2, where the eyes see 380 and 381 of its columns.
- It isn't slid sideways if it's over 384 wide, or if its shift is 384 or more, positive or negative, since the eyes then can't share any part of it. It isn't slid up or down if it's over 224 high. It still slides the other way.
- It keeps its depth and its place in the list, so other sprites can cover it as usual. Slow frames show it as whole ones do.
- The mark belongs to the art, so if you change a marked sprite's art, mark the new art too.

## Slow motion
A frame can also be stepped by the microsecond, looked at, and upset partway. With a new viewer, and the sprites above:

```stet
viewer.start(sprites)
viewer.step(12_838)
eye = viewer.look().left
row = eye.picture.to_rows()[..11].map(shade => shade.hex(1)).join("")
Console.print("{eye.flashed} columns have flashed: {row}")
if eye.next is some(next) { Console.print("column {next.number} is due at {next.due}") }

viewer.knock(:right, 2000)
Console.print("left eye dark too: {viewer.finish().left.is_black()}")
```
```text
4 columns have flashed: 12340000000
column 4 is due at 12851
left eye dark too: true
```

| Call | What it does |
|-|-|
| `viewer.start(sprites)` | Starts a slow frame at 0 µs. It fails just when `show` would. |
| `viewer.step(microseconds)` | Moves the clock on, and makes the flashes that it reaches. The clock stops at 20,000. |
| `viewer.look()` | Returns a copy of the `time`, the `status` so far, and the progress of the `left` and `right` eyes. |
| `viewer.finish()` | Runs what's left, moves the mirrors on, and returns the frame as `show` does. |
| `viewer.is_mid_frame()` | Whether a slow frame is unfinished. While one is, `show` and `start` panic. While none is, `step`, `look` and `finish` do. |

| An eye's progress | What it is |
|-|-|
| `mirror_at` | The column that the mirror points at, even outside the picture. |
| `flashed`, `picture` | How many columns have flashed, and the picture so far. |
| `last` | The column that flashed last, if any, with its `number` and `lights`. |
| `next` | The next column, if any, with its `number` and when it's `due`. Its `lights` are none until it's built, 8 µs after the last flash or the start. |

While the status isn't `:lit`, nothing flashes, both pictures are black, and there's no `last` or `next`.

At a pause, `knock`, `set_swing` and `set_sensor_covered` take effect at once, and the mirror's remaining flashes follow its corrected table. If it has one of the four faults, the frame is lost and stays lost, and both pictures go wholly black. It's also `:too_fast` if its next flash would now be due at or before the present time, or before that column is built.

## The demo
    stet build demo/main.stet -o tmp/demo && tmp/demo

It films an aquarium while one mirror drifts and the other gets knocked, and then in slow motion, and saves four files that a browser can open.
- **wiggle.gif** flips between the eyes, and needs no glasses.
- **glasses.gif** is for red and cyan glasses, with red on the left.
- **pair.gif** has the two flat pictures side by side.
- **slow.gif** shows the pictures growing, where the mirrors point, and each eye's two columns, with captions. One frame runs to its end, and a second is knocked dark.

## Speed
bench/main.stet times whole frames, with both eyes and the simulated mirrors. On one core of a Xeon, a frame takes about 0.07 ms with 100 sprites of 32 by 32, 0.3 ms with 1,000 of 16 by 16, and 35 ms with 100,000 of 8 by 8. Running a frame in 20,000 steps adds about 0.2 ms. A `look` copies both pictures, so one after every step adds up to about 150 ms more. That's with the 100 sprites, keeping the previous look to read beside the new one, which measures 80 to 130 ms. Reading much of each look costs extra: if you compare both whole pictures with the previous look's every time, allow 300 ms a frame.

## What's proved
These rules cover the calls that return, and take the standard library's claims, such as its sort's, on trust. The proofs leave out the trigonometry, so two things that these rules rest on are only tested:
- **That each flash lands on its own column.** Every rule below about what a lit picture shows depends on this, in whole and slow frames.
- **Which swings are too fast.** So it's proved that the viewer goes dark for the other three faults, but only tested that a healthy one lights up.

**The pictures.** parts/rules.stet says what an eye should see, and shares no code with the painter.
- In a `:lit` frame, every pixel of both pictures is that of the nearest sprite there, or black if there's none. At one depth, the later sprite wins. Each sprite is on the same rows for both eyes, and its copies are exactly its depth's shift apart. This holds for any sprites and shifts.
- `get`, `column`, `to_rows` and `is_black` all read those same pixels.
- Art that `Art.parse` accepts has the text's pixels. `Art.draw` keeps its function's pixels, which is proved for the functions that this package and its demo pass.

**Marked sprites.** These hold in whole and slow frames. parts/slide_rules.stet has the first four.
- If there's anywhere that a marked sprite would be whole in both eyes, every pixel of it is inside both pictures, though other sprites may cover it. In each direction that has room, it goes to the nearest place where it's whole.
- If its art is from 1 to 384 wide, and its shift is under 384 either way, no position has more of its columns between the pictures' sides, counting both eyes together. It goes to the nearest that has that many, and each eye has at least one. This counts columns that are clear, covered, or above or below the picture.
- A sprite doesn't move if it's unmarked, or in a direction in which it's already whole in both eyes. It only moves up or down to be whole that way, and sideways to be whole or, within those limits, to show more columns.
- A scene with marks looks just like one with none, whose sprites were put by hand where they slide to.
- Art from `Art.parse` and `Art.draw` is unmarked. `kept_in_view` sets the mark, and keeps the size and the pixels.

**Going dark.**
- If either mirror has no signal, is off pace or is off the beat, both pictures of that frame are black. This goes by how the mirror really moves, and not by the sensor's reading.
- A mirror is blamed for one of those three faults only if it has it, and has none that's higher in the table of faults.
- Whenever the status isn't `:lit`, both pictures are black.
- A whole frame is `:lit` exactly when both mirrors have a table of flash times, and it isn't one of the two good frames after a lost one.

**The mirrors.**
- `set_swing`, `knock` and `set_sensor_covered` each change one thing about the mirror that they name. Between frames they change nothing else. Knocks add up.
- Both mirrors move on in every frame, lit or dark. Each slips by its period's error, and then halves its lag.
- A mirror that isn't off pace is back on the beat within seven frames of any knock, and stays there while it's left alone.
- A lag of up to 500 µs delays each flash by just that much. It changes neither where a flash lands nor whether the mirror has a fault.
- Apart from that delay, a mirror that's in step has flash times that depend only on its present swing.

**Two columns for each eye.**
- Building and flashing take turns, so no column is built until all those before it have been flashed. Each is built over the one from two flashes ago, and a sweep allocates no memory.
- A frame changes nothing in the viewer but those columns, the mirrors and the wait to relock. So no other part of a picture is kept for the next frame. The proof doesn't rule out a further copy of a column during a frame.

**Slow frames.** parts/slow_rules.stet has the first two.
- However an undisturbed frame is cut into steps, it gives the same pictures and status as a whole one, and leaves the mirrors and the wait to relock the same. A look changes nothing.
- After any steps and upsets, a frame finishes either lit, with the right pictures, or black in both eyes.
- A step makes just the flashes whose times the clock has reached.
- A look shows the two columns that the viewer holds. They're the scene's columns that flashed last and come next, and the next is hidden until 8 µs after the last flash. No column is built until all those before it have flashed.
- An upset loses a frame exactly when the mirror is left with no table, or its next flash can't be made. Only that mirror is blamed, and the wait to relock starts again. A lost frame keeps its faults. An upset that doesn't lose the frame changes only that mirror and its eye's table.
- The mirrors move on at the finish, and not before. Then nothing is kept of the frame but the two columns for each eye.

**Refusals and panics.**
- A frame, whole or slow, is refused exactly when a sprite's depth has no shift, and the viewer is then unchanged. The error from `show` names the first such sprite.
- No frame begins while a slow one is unfinished.
- `Art.parse` refuses a text exactly when its rows differ in width, or it has something other than hex digits and dots. The error names a row or a pixel that's at fault.
- `show`, `start`, `step` and `finish` always end. They and `look` can only panic if they're called out of turn, or in one of three range checks on the results of trigonometry. It's only tested that those checks always pass.
- `set_swing`, `knock` and `set_sensor_covered` can only panic in two of those range checks, which they reach when they judge a mirror again at a pause.

The last two rules assume that there's enough memory, and that your numbers are in range. Your own code panics if it passes a negative step, a reach outside 0 to 1,000,000,000 or a period outside 1 to 1,000,000,000, or if it asks a picture for a pixel or a column outside its edges.

## What's only tested
- Every flash lands on its own column, at least 8 µs after the last, and within the frame's 20,000. test/every_swing.stet tries every period that's in step, with every reach up to 2,000, and the proofs above extend that to every lag, both eyes and every viewer. Wider reaches are sampled, and are all too fast.
- The sensor's times and the mirror's path follow a sine, and their trigonometry never panics.
- `mirror_at` is where the mirror points, and a picture so far is the scene up to the last flash.
- A swing is too fast just where the table of faults says. So a new viewer lights up, and the picture comes back once the mirrors have settled.
- `Art.draw` keeps the answers of other functions, including one that has state, and asks in the order given above.

The pictures are also compared with a plain version's, on generated scenes with and without marks, generated widths and shifts of marked art, and generated mistreatment of the mirrors. So is all that a look shows, under generated steps and upsets.
