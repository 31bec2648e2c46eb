# Reviews

## 2027-01-08, at 3069498
**No bug found.** In the routes below, `/` stands for a new line.

### Tried
- 12,000 random routes with every kind of step, at many sizes, speeds and rates. None panicked. The
  5,044 that were drawn were played from their SVG by a checker written for this review: overlaps,
  the journey across the seam, pauses against the report and their limits, door leaves and posts,
  turnstile arms and lift cars. `beat` was compared with `loop`, stills too, and `autowait` with none.
  Whether each refusal was deserved was only checked on a few routes, by hand.
- 1,500 scribbles with only `wait` lines. No one frame of a pause could be dropped.
- The example with `beat 12` in Chromium. Each copy was in its place in every frame of three loops,
  forty minutes in.
- Extreme settings, odd text and the SVG piped back in. `-o` as a link to the route or to another
  file, a folder and a device, and a full disk on standard output.
- Time. 400 minute-long scribbles and 42 weaves with `autowait` each took under a second, a million
  frames 3 s, a weave of 1,600 crossings 4 s, and 1,900 doors 12 s.

### For the owner to decide
Each was seen, and gives no warning. None plainly breaks a rule.
1. **A beat can skip past the rounded loop,** which is the open question in NOTES.md.
   `start 0 0 / walk 200 0 / walk 200 100 / walk 100 100 / walk 100 -100` gives 55 frames, and with
   `beat 100` it gives 200, where the ticket's rounding gives 100. Copies would collide in 100, but
   the report only says "2 beats of 100 frames". Should it say that a beat was passed over?
2. **A copy can clip the corner of a lift's car.** In
   `start -100 0 / walk 0 0 / lift 0 100 / walk 143 100 / walk -27 -70`, a copy on the last step
   overlaps the car in frames 15 to 19, by up to 3.4 of its 24 pixels. The road is just outside the
   lift's reach of 1.25 travelers. Should it be refused, as clipping a door's post is?
3. **Machines can run through each other.** In
   `start 0 0 / turnstile 100 0 / walk 100 -56 / turnstile 0 -56`, each rotor sweeps over the other's
   hub. In `start 0 0 / door 40 0 / lift 40 100 / walk 140 100`, the car slides through a door's post.
4. **Fast copies can pass through each other head on,** as NOTES.md allows. In
   `speed 600 / start 0 0 / walk 2400 0 / walk 0 0`, two swap places between frames 49 and 50.
5. **Short steps can put the speed far off,** where NOTES.md says "a little". A straight 600 pixels
   takes 6 s as one step, 8 s as 100 steps and 24 s as 600. A finely traced curve would meet this.
6. **A route that's piped in can be overwritten.** `cat a.route | queueing - -o a.route` replaces the
   route with its picture. Naming the file, or `< a.route`, is refused.
7. **Thousands of waits are slow, even with no crossing.** A straight 90,000 pixels with `wait 30`
   after each step took 0.5 s in 3,000 steps, and was stopped after 40 s in 6,000. README.md only
   warns of many waits if the loop has to be lengthened.

## 2027-01-08, at 897d7e4
A second review, of what the first left out. **One bug found,** of time and memory. I saw no wrong
loop, pause or report.

### Bug: with `autowait`, a close weave can take minutes or gigabytes, in the very loop that was asked for
This is weave.py. It prints N rows and N columns, GAP pixels apart, so each crossing has two passes.

    import sys
    n, gap = map(int, sys.argv[1:])
    end = (n + 1) * gap
    rows = list(range(gap, end, gap))
    points = [(x, y) for k, y in enumerate(rows) for x in ((end, 0) if k % 2 else (0, end))]
    points.append((points[-1][0], end))
    columns = rows[::-1] if n % 2 else rows
    points += [(x, y) for k, x in enumerate(columns) for y in ((0, end) if k % 2 else (end, 0))]
    print("autowait 30")
    for k, (x, y) in enumerate(points): print("walk" if k else "start", x, y)

| Route | Crossings | What the release build did | With `wait 30` lines on the same spots instead |
|-|-|-|-|
| `echo loop 25; python3 weave.py 14 72` | 196 | Printed nothing, and was stopped after 7 minutes | 25 frames, as asked, in 0.34 s |
| `echo loop 20; python3 weave.py 11 64` | 121 | 20 frames, as asked, after 193 s | 20 frames, as asked, in 0.16 s |
| `python3 weave.py 25 70` | 625 | 50 frames, as asked, after 82 s and 5.7 GB | Not tried |

The right answer is the asked loop, in seconds and in memory that a laptop has. The last column shows
that the loop can be found that fast, though those pauses aren't trimmed, as automatic ones have to be.
The second route takes 0.3 s with `loop 19` or `loop 21`.

The owner accepted a search with no time limit, so that it never settles for a longer loop. README.md
warns of minutes if the loop "has to be lengthened a lot", or if a dozen passes share one crossing.
Neither is so here, and nothing warns of memory. These journeys last from 3 to 17 minutes, and I
found no minute-long one that's slow.

### Tried
- 10,000 short random routes, each also turned and moved. 8,721 were compared with a model written for
  this review: the positions, whether each of 2,670 refusals for running through a machine was
  deserved, the report's meetings and pauses, and where the automatic waits go. For 1,433 lengthened
  loops, every combination of pauses was tried in every shorter one. The model only differed on six
  routes that graze the edge of a lift's reach.
- Roads just at the edge of a lift's or a turnstile's reach, or touching a post, in 100 positions.
- Time, with `autowait`. 800 minute-long weaves each took under a second, and 600 scribbles at most
  3 s. Stars with up to 11 passes through one point, star polygons and Lissajous curves were quick.
- The example in Chromium at 24, 25, 30 and 60 frames a second. Copies, leaves, rotors and cars were in
  step in the middle of every frame, also 2,000 loops in.
- The example cut short at every byte, and given twice. Odd values for `--frame` and `-o`.

### For the owner to decide
Each was seen, and gives no warning. None plainly breaks a rule.
1. **Capturing the loop frame by frame stutters.** If Chromium is set to exactly k/25 s by
   `setCurrentTime`, the example shows the frame before in 26 of its 50 frames. So a video made that
   way would repeat some frames and drop others. (k + 0.5)/25 s is right every time.
2. **A lift hides a wait's mark.** In `start 0 0 / walk 100 0 / wait 9 / lift 100 100 / wait 9 / walk 200 100`,
   neither mark can be seen. The `autowait` ticket says "My own are always drawn".
3. **A bend's road has corners if the traveler is fast.**
   `fps 12 / speed 300 / start 0 0 / walk 100 0 / bend 100 60 / bend 70 30 / walk 70 -60` draws the curl
   as six straight pieces, where README.md says "along a circle".
4. **Moving a route can change its loop,** as it did for one of the 10,000.
   `fps 12 / loop 10 / size 8 / speed 60 / autowait 8 / start 0 0 / walk 0 -80 / walk 80 60 / door 20 60 / walk 20 -40 / walk -20 -90`
   gives 14 frames, and 17 with 100 added to every X and Y.
