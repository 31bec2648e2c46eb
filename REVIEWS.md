# Reviews

## 2027-01-08, at 3069498
**No bug found.** In the routes below, `/` stands for a new line.

### Tried
- 12,000 random routes with every kind of step, at many sizes, speeds and rates. None panicked. The
  5,044 that were drawn were played from their SVG by a checker written for this review: overlaps,
  the journey across the seam, pauses against the report and their limits, door leaves and posts,
  turnstile arms and lift cars. `beat` was compared with `loop`, stills too, and `autowait` with none.
  Whether each refusal was deserved was only checked on a few routes, by hand.
- 1,500 scribbles with only `wait` lines. No one frame of a pause could be dropped.
- The example with `beat 12` in Chromium. Each copy was in its place in every frame of three loops,
  forty minutes in.
- Extreme settings, odd text and the SVG piped back in. `-o` as a link to the route or to another
  file, a folder and a device, and a full disk on standard output.
- Time. 400 minute-long scribbles and 42 weaves with `autowait` each took under a second, a million
  frames 3 s, a weave of 1,600 crossings 4 s, and 1,900 doors 12 s.

### For the owner to decide
Each was seen, and gives no warning. None plainly breaks a rule.
1. **A beat can skip past the rounded loop,** which is the open question in NOTES.md.
   `start 0 0 / walk 200 0 / walk 200 100 / walk 100 100 / walk 100 -100` gives 55 frames, and with
   `beat 100` it gives 200, where the ticket's rounding gives 100. Copies would collide in 100, but
   the report only says "2 beats of 100 frames". Should it say that a beat was passed over?
2. **A copy can clip the corner of a lift's car.** In
   `start -100 0 / walk 0 0 / lift 0 100 / walk 143 100 / walk -27 -70`, a copy on the last step
   overlaps the car in frames 15 to 19, by up to 3.4 of its 24 pixels. The road is just outside the
   lift's reach of 1.25 travelers. Should it be refused, as clipping a door's post is?
3. **Machines can run through each other.** In
   `start 0 0 / turnstile 100 0 / walk 100 -56 / turnstile 0 -56`, each rotor sweeps over the other's
   hub. In `start 0 0 / door 40 0 / lift 40 100 / walk 140 100`, the car slides through a door's post.
4. **Fast copies can pass through each other head on,** as NOTES.md allows. In
   `speed 600 / start 0 0 / walk 2400 0 / walk 0 0`, two swap places between frames 49 and 50.
5. **Short steps can put the speed far off,** where NOTES.md says "a little". A straight 600 pixels
   takes 6 s as one step, 8 s as 100 steps and 24 s as 600. A finely traced curve would meet this.
6. **A route that's piped in can be overwritten.** `cat a.route | queueing - -o a.route` replaces the
   route with its picture. Naming the file, or `< a.route`, is refused.
7. **Thousands of waits are slow, even with no crossing.** A straight 90,000 pixels with `wait 30`
   after each step took 0.5 s in 3,000 steps, and was stopped after 40 s in 6,000. README.md only
   warns of many waits if the loop has to be lengthened.
