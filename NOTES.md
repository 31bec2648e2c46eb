# Notes

## Rules that must always hold
1. The picture repeats exactly after a whole number of frames.
2. Every copy makes the identical journey, from the start to the end, and skips none of it.
3. No two copies overlap in any frame.
4. The traveler pauses only at my `wait` lines and at the automatic waits, and for no longer than
   each one's limit. Where the automatic ones go depends on the route alone, never on the loop.
5. The loop is the shortest, from the one that I asked for up, in which permitted pauses work, of both
   kinds together. With a `beat` line, it's the shortest such loop of whole beats, even past 100,000
   frames, and the picture is the one that I'd get by asking for that length with `loop`. The search
   has no time limit, and never settles for a longer loop.
6. Adding `autowait` to a route that had none never lengthens its loop. Unless it shortens it, no
   automatic pause is taken, and the picture and the report are the same, apart from line numbers.
7. Every door is open, every lift is there and every turnstile turns for each passing copy.
8. However fast it goes, a copy never overlaps a door's post, and overlaps the ground that a lift's car
   sweeps in just one unbroken stretch: stepping on, riding and stepping off.
9. A journey of more than 1,000,000 frames before any pauses is refused promptly and in little
   memory, however long it would be.

## Other rules that a user would notice

### Routes and files
- The route is read whole before any step is laid out. A journey that's too long is refused before any
  machine is looked at. If several machines are run through, the first in the route is named.
- A setting may be on any line, but only once. One spot can't have two waits.
- Settings, `beat` among them, and waits run from 1 to 100,000. The whole route stays within 100,000
  pixels of 0 0 on each axis. That keeps the arithmetic exact.
- If I name an ordinary file as the route, `-o` may replace another with the same text. If `-o` is the
  size of a piped route but can't be read, the exit code is 3.

### Copies and pauses
- Copies that just touch don't overlap.
- Copies appear and vanish under a roof at each end, where they still mustn't overlap.
- A copy's color shows how far along the route it is, and it shuts its eyes while it pauses.
- A pause is always shorter than the loop, or the next copy would walk into it.
- The pauses aren't always the fewest possible, but if none are needed there are none. The search
  picks which copy goes first at each crossing, and a pause is taken at the latest wait that will do
  for that order. When automatic pauses are needed, both kinds of wait are treated alike, so it may
  pass one of mine by.
- Pauses at my own waits alone aren't trimmed. Once in a while, several of them could be cut together.

### Machines
- A lift eases in and out at twice walking speed on average, and goes back just as fast. A turnstile
  slows the traveler to 0.7 of walking speed. A door doesn't slow it.
- A door's reach is 1.2 travelers from its middle, on any pass, or more for a traveler that's fast
  enough to hop through it between two frames. It opens for any copy that's so near, from any side,
  and stays open if they come too often.
- A door's posts count as having square corners. In travelers, each extends 0.26 either way along the
  road from the door's middle, and from 0.6 to 1.02 out to the side.
- A lift's or a turnstile's reach runs from the first spot to the last that's less than 1.25 travelers
  from the shaft, or 1.6 from the hub.
- A turnstile stands on the traveler's left. Its step takes an even number of frames, which counts
  toward the report's Speed line.
- A lift is busy from when a copy comes within its reach until the empty car is back, and the next copy
  may come in that very frame. A pause in the car or beside it counts.
- A car's corners stick out of the lift's reach. A copy on one, within its unbroken stretch, is stepping
  on or off, and the lift needn't be busy for it. So it may overlap the car as that arrives or leaves.
- The steps on and off a lift have to stay clear of the open shaft, so a road that meets it at less
  than about 40 degrees is refused.
- Posts and the ground that a car sweeps are measured at their true slant, which the SVG rounds to a
  tenth of a degree, against the traveler's positions as drawn, to a tenth of a pixel. So a slanting
  road with no room to spare may be refused. Within a billionth of a pixel is touching.
- The traveler has left a car's ground once a step ends off it or just touching it, or once it's 0.15
  pixels clear. Until it's that clear, it may still graze the edge by 0.075 pixels, as rounding can.
