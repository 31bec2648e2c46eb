# Queueing Behind Yourself

Folds one long journey into a short seamless loop, full of copies of the traveler. You write a
route. The command sends in a new copy every loop, finds where the route would meet its own earlier
selves, and adds pauses where you allow them. Only if no pauses will do does it lengthen the loop.
It writes an animated SVG, with every door, lift and turnstile timed for each passing copy.

    stet release -o out/queueing
    out/queueing examples/commute.route -o commute.svg

Open commute.svg in a browser. It's two seconds long, and you can follow one traveler for a minute.
The command says what it did, on standard error:

    Loop: 50 frames (2.00 s), as asked
    Journey: 1,536 frames (61.44 s), with up to 31 copies at once
    In 50 frames, with no pauses:
      line 15 would meet line 9, near 310 26
      line 44 would meet line 40, near 250 200
      line 52 would meet line 29, near 560 288
      line 63 would meet line 57, near 780 370
    Pauses:
      line 14: 1 frame
      line 43: 16 frames
      line 56: 17 frames
      line 62: 16 frames

Without `-o` it prints the SVG, and a route of `-` is read from standard input. `--frame 12` draws
just that frame, as a still. It exits with 1 for a mistake in the route, 2 for a bad option or a
file that can't be read, and 3 if the picture can't be written.

## Writing a route

    loop 50
    start 0 0
    door 200 0
    bend 200 120
    bend 140 60
    wait 30            # the crossing is just ahead
    walk 140 -60
    lift 260 -60
    turnstile 380 -60

Positions are whole pixels, with y running down the page. The picture is sized to fit.

| Line | Meaning |
|-|-|
| `fps N` | Frames a second. The default is 25. |
| `loop N` | The loop that you'd like, in frames. The default is 50. |
| `size N` | The traveler's diameter, in pixels. The default is 24. |
| `speed N` | Walking speed, in pixels a second. The default is 100. |
| `start X Y` | Where the journey begins. |
| `walk X Y` | Go straight there. |
| `bend X Y` | Curve there along a circle, carrying on from the last heading. |
| `door X Y` | Go straight there, through a sliding door halfway. |
| `turnstile X Y` | Go straight there, through a turnstile halfway. The step has to be at least three travelers long. |
| `lift X Y` | Ride straight there. The car has to get back in time for the next copy. |
| `wait N` | The traveler may pause here, for up to N frames. |

The route may cross itself anywhere but through a lift or a turnstile. If your loop was lengthened,
put a `wait` between the two lines that meet, a little clear of the crossing, or shorten the lift.

A minute-long route takes about a second at most in our trials, even as a random scribble, and a plain
one of 100 minutes takes 13 seconds. But the search never settles for a longer loop to save time,
so it can run for a very long time if a dozen passes share one crossing and all have long waits.
Shorter waits, or asking for a longer loop, cure that.

## What's proved and what's tested
The proofs start from the route once it's laid out as a position for each frame, and end at the
positions that are handed to the drawing code.

**Proved:**
- The copies' positions repeat exactly after the loop's whole number of frames.
- Every copy makes the same journey, from the first position to the last, and skips none.
- When the loop is lengthened, no permitted pauses would have worked in yours, or in any between.

**Checked on every run,** with a proof that a plan which passes the check keeps these rules. That
the search's plan always passes is only tested. If one didn't, the command would stop with a panic.
- No two copies overlap in any frame.
- The traveler pauses only at a wait, and for no longer than it allows.
- A lift or a turnstile is ready again before the next copy comes.

**Proved of any such plan:** a door is wide open whenever a copy is within its reach, and a lift's
car is with any copy that's riding it.

**Only tested:** reading the route, laying it out (which includes each machine's reach), the car's
trip back, a turnstile's arms missing the copies, the report, and the SVG itself. The tests read
the travelers and the cars back out of the SVG. The doors and turnstiles in it were checked by eye.
The search is also compared with one that tries every combination of pauses.
