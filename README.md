# mirrorscope

A simulated stereo viewer that shows how two flat pictures become depth. Each eye has one column of 224 lights, and a swinging mirror that sweeps it across the view. The lights flash 384 times in a sweep, at times worked out from the mirror's sensor, and each column is built just before its flash. You give it sprites with depths, and get back the picture that each eye would see.

## Using it
Add the package with `stet add PATH/TO/THIS/FOLDER toys/mirrorscope`.

```stet
import toys/mirrorscope { Art, Sprite, Viewer }

fn main() {
  // At depth 0 the eyes' copies are 4 columns apart, and at depth 1 they coincide.
  var viewer = Viewer.new([4, 0])
  sprites = [
    Sprite { art: Art.parse("fff"), x: 4, y: 0, depth: 0 },
    Sprite { art: Art.parse("123456789ab"), x: 0, y: 0, depth: 1 },
  ]

  frame = viewer.show(sprites)
  for picture in [frame.left, frame.right] {
    Console.print(picture.to_rows()[..11].map(shade => shade.hex(1)).join(""))
  }

  viewer.knock(:left, 2000)
  knocked = viewer.show(sprites)
  Console.print("both dark: {knocked.left.is_black() and knocked.right.is_black()}")
}
```
```text
123456fffab
12fff6789ab
both dark: true
```

| Call | What it does |
|-|-|
| `Art.parse(text)` | Reads art, a line for each row. A hex digit is one of 16 shades, and a dot is clear. |
| `Art.draw(width, height, pixel)` | Asks a function for each pixel's shade, or none for clear. It asks once for each, down one column and then the next. |
| `Viewer.new(shifts)` | Assigns a shift to each depth, nearest first. It's how many columns further right the left eye sees a sprite than the right eye does, so a positive one stands out of the screen. |
| `viewer.show(sprites)` | Runs one frame of 20 ms, and returns its `left` and `right` pictures and its `status`. It fails if a sprite's depth has no shift. |
| `picture.get(x, y)`, `column(x)`, `to_rows()`, `is_black()` | Read a picture of 384 by 224 shades. |
| `viewer.set_swing(eye, Swing { reach, period })` | Changes how far a mirror swings from the middle (300 columns at first), and how long a swing takes (20,000 µs). |
| `viewer.knock(eye, delay)` | Makes a mirror late by some microseconds. It halves its lag in each frame after that. |
| `viewer.set_sensor_covered(eye, is_covered)` | Blinds a sensor, or uncovers it. |
| `viewer.flash_times(eye)` | Returns that mirror's corrected table of flash times. |

The table makes up for a mirror that drifts, until it has one of these faults. Then the status is `:lost`, with each mirror's fault, and both eyes go dark. They stay dark for two good frames more, whose status is `:relocking`.

| Fault | When |
|-|-|
| `:no_signal` | The sensor is covered, or the reach is 224 or less. |
| `:off_pace` | The period is outside 19,600 to 20,401 µs. |
| `:off_beat` | The mirror is over 500 µs early or late. |
| `:too_fast` | It swings so wide that there mightn't be 8 µs to build each column. That's a reach above 394 at the usual period. At others that are in step, the limit is from 387 to 400. |

## The demo
    stet build demo/main.stet -o tmp/demo && tmp/demo

It films an aquarium while one mirror drifts and the other gets knocked, and saves three files that a browser can open.
- **wiggle.gif** flips between the eyes, and needs no glasses.
- **glasses.gif** is for red and cyan glasses, with red on the left.
- **pair.gif** has the two flat pictures side by side.

## Speed
bench/main.stet times whole frames, with both eyes and the simulated mirrors. On one core of a Xeon, a frame takes about 0.07 ms with 100 sprites of 32 by 32, 0.3 ms with 1,000 of 16 by 16, and 35 ms with 100,000 of 8 by 8.

## What's proved
These cover the calls that return, and take the standard library's claims, such as its sort's, on trust.

**The pictures.** parts/rules.stet says what an eye should see, and shares no code with the painter.
- In a `:lit` frame, every pixel of both pictures is that of the nearest sprite there, or black if there's none. At one depth, the later sprite wins. Each sprite is on the same rows for both eyes, and its copies are exactly its depth's shift apart. This holds for any sprites and shifts, **if each flash lands on its own column.** That they do is trigonometry, and is only tested.
- `get`, `column`, `to_rows` and `is_black` all read those same pixels.
- Art that `Art.parse` accepts has the text's pixels. `Art.draw` keeps its function's pixels, which is proved for the functions that this package and its demo pass.

**Going dark.**
- If either mirror meets one of the first three faults' conditions, both pictures of that frame are black. This goes by how the mirror really moves, and not by the sensor's reading.
- A mirror is never blamed for one of those three faults unless it's the first that it has. Whether it's too fast is only tested.
- Whenever the status isn't `:lit`, both pictures are black.
- A frame is `:lit` exactly when both mirrors have a table of flash times, and it isn't one of the two good frames after a lost one.

**The mirrors.**
- `set_swing`, `knock` and `set_sensor_covered` each change one thing about the mirror that they name, and nothing else. Knocks add up.
- Both mirrors move on in every frame, lit or dark. Each slips by its period's error, and then halves its lag.
- A mirror that isn't off pace is back on the beat within seven frames of any knock, and stays there while it's left alone.
- A lag of up to 500 µs delays each flash by just that much. It changes neither where a flash lands nor whether the mirror has a fault.
- While a mirror is on the beat, its flash times depend on nothing but how it's swinging now.

**Two columns for each eye.**
- Building and flashing take turns, so no column is built until all those before it have been flashed. Each is built over the one from two flashes ago, and a sweep allocates no memory.
- A frame changes nothing in the viewer but those columns, the mirrors and the wait to relock. So no other part of a picture is kept for the next frame. Nothing would stop new code from holding a copy of a column until `show` returns.

**Refusals and panics.**
- A frame is refused exactly when a sprite's depth has no shift. The error names the first such sprite, and the viewer is unchanged.
- `Art.parse` refuses a text exactly when its rows differ in width, or it has something other than hex digits and dots. The error names a row or a pixel that's at fault.
- `show` always ends. Short of running out of memory, it can only panic in the two functions that turn a result of trigonometry into an integer. They check its range on every call.

## What's only tested
- Every flash lands on its own column, at least 8 µs after the last. test/every_swing.stet tries every period that's in step, with every reach up to 2,000, and the proofs above extend that to every lag, both eyes and every viewer. Wider reaches are sampled, and are all too fast.
- The sensor's times and the mirror's path follow a sine, and their trigonometry never panics.
- The picture comes back once the mirrors have settled.
- `Art.draw` keeps the answers of other functions, including one that has state, and asks in the order given above.

The pictures are also compared with a plain version's, on generated scenes and generated mistreatment of the mirrors.
