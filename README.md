# Queueing Behind Yourself

This command is for a loop artist who wants a two-second animation in which the eye can follow one
traveler for a whole minute. It folds one long journey into a short seamless loop, full of copies of
the traveler.

You write a route. The command sends in a new copy every loop, finds where the copies would collide,
and adds pauses where you allow them. It only lengthens the loop if no pauses will do, or to fit the
beat of your music. It writes an animated SVG, with every door, lift and turnstile timed for each
passing copy.

## A first loop

A route is a text file with a line for each step. This one is examples/curl.route. The traveler goes
through a door, curls round to cross its own road, rides a lift and leaves by a turnstile.

    loop 50
    start 0 0
    door 200 0
    bend 200 120
    bend 140 60
    wait 30            # the crossing is just ahead
    walk 140 -60
    lift 260 -60
    turnstile 380 -60

Build the command and run it, from the top of this project:

    stet release -o out/queueing
    out/queueing examples/curl.route -o curl.svg

Open curl.svg in a browser to watch the loop. The command reports what it did, on standard error:

    Loop: 50 frames (2.00 s), as asked
    Journey: 219 frames (8.76 s), with up to 5 copies at once
    In 50 frames, with no pauses:
      line 7 would meet line 3, near 140 16
    Pauses:
      line 6: 8 frames

Two copies would have met at the crossing, so each one pauses for 8 frames at the `wait`. Without that
line, the loop would grow to 55 frames. For a journey that lasts a minute, try examples/commute.route.

## Writing a route

Positions are whole pixels, with y running down the page, and the picture is sized to fit. A `#` begins
a comment.

| Line | Meaning |
|-|-|
| `start X Y` | The journey begins there. |
| `walk X Y` | Go straight there. |
| `bend X Y` | Curve there along a circle, carrying on from the last heading. |
| `door X Y` | Go straight there, through a sliding door halfway. |
| `turnstile X Y` | Go straight there, through a turnstile halfway. The step has to be at least three travelers long. |
| `lift X Y` | Ride straight there. The car has to get back in time for the next copy. |
| `wait N` | The traveler may pause here, for up to N frames. |
| `autowait N` | On the steps below, the traveler may pause just short of each crossing, for up to N frames. |
| `loop N` | You'd like a loop of N frames. The default is 50. |
| `beat N` | A beat of your music lasts N frames. The loop is rounded up to a whole number of beats. |
| `fps N` | The picture plays N frames a second. The default is 25. |
| `size N` | The traveler is N pixels across. The default is 24. A length in *travelers* is a multiple of this. |
| `speed N` | The traveler walks N pixels a second. The default is 100. |

The route may cross itself anywhere but through a lift, a turnstile or a door's post.

### If the loop comes back too long

First try `autowait 30` at the top of the route. That lets the command place the waits itself, just
short of each crossing, and pause for up to 30 frames at each.

    autowait 30
    start 0 0
    walk 200 0
    walk 200 100
    walk 100 100
    walk 100 -100

This route keeps its loop of 50 frames. The report gives the automatic pause's step and its position:

    Pauses:
      line 6, near 100 32: 9 frames

If that isn't enough, put a `wait` between the two lines that the report says would meet, a little
clear of the crossing. If it says that a lift needs more frames than the loop has, shorten the lift.

### Cutting the loop to music

With a `beat` line, the loop that you'd otherwise get is rounded up to a whole number of beats, unless
it's one already. The picture is the one that you'd get by asking for that length with `loop`, so the
frame rate and the walking speed don't change. With `beat 12`, a loop of 55 frames becomes this:

    Loop: 60 frames (2.40 s), 5 beats of 12 frames

## Running the command

- `-o FILE` saves the SVG. Without it, the SVG is printed.
- `--frame N` draws just that frame, as a still.
- A route of `-` is read from standard input.

The command exits with 1 for a mistake in the route, with 2 for a bad option, a file that can't be
read or an `-o` that would replace the route, and with 3 if the picture can't be written.

## What's proved and what's tested

`stet prove --thorough` checks the proofs, and `stet test --thorough --scripts` runs the tests.

Most proofs start from the route once it's laid out as a position for each frame. All of them end
at the numbers that are handed to the code that writes the SVG. They cover runs that finish: that
the search ends, and that no arithmetic overflows, isn't proved. An overflow would stop the command.

**These are proved:**
- The copies' positions repeat exactly after the loop's whole number of frames.
- Every copy makes the same journey, from the first position to the last, and skips none.
- In any frame, the centers of any two copies are at least the route's `size` apart.
- The traveler pauses only at a wait, yours or automatic, and for no longer than its limit.
- The automatic waits are just those that the rules below give, with their steps' limits. Which
  `autowait` line covers a spot, and how far each machine reaches, are only tested.
- The loop is the shortest, from yours up, in which any permitted pauses work, at your waits and the
  automatic ones together. With a `beat`, it's the shortest such loop of whole beats. Pauses *work*
  if no copies overlap, and each lift and turnstile is free in time for the next copy.
- Adding `autowait` to a route that had none never lengthens its loop.
- With a `beat`, the loop is a whole number of beats, and is never shorter than you asked for. It's
  the loop that you'd get without it, rounded up, unless no permitted pauses work in that length.
- No automatic pause is taken if your own waits can give the same loop. If one is taken, then no
  pause of either kind could be dropped or shortened without lengthening another, unless making sure
  of that was stopped.
- As many doors, lifts and turnstiles are laid out as the route has.
- The drawing code is given every frame of the loop, at the route's `fps`, or else one still.
- A door is wide open whenever a copy is within its reach.
- A lift or a turnstile has only one copy within its reach at a time, and a lift's car is back by the
  time the next one comes.
- A lift only counts as busy while a copy is within its reach, or its car isn't back yet.
- A lift's car is with any copy that's riding it. It stays in its shaft, and never skips one of the
  ride's positions, on its way back or at the loop's seam.

**These are checked on every run:**
- The search's plan has no overlap, forbidden pause or late machine. It's proved that it always
  passes this check.
- A lift's busy time covers the whole ride and the trip back, and a turnstile's covers its middle.
- No more than 1,000,000 positions are ever laid out. That the refusal comes at just that length, and
  names the right line, is only tested.

**These are only tested:**
- The route and its settings are read correctly, `beat` among them, and the report is true.
- The route is laid out correctly. That covers the positions, where each `wait` line and machine
  stands, and how far a machine reaches.
- A route is refused if it runs through a lift, a turnstile or a door's post, even between two frames.
  For posts and a car's corners, the refusals are compared with a slow model's on random routes.
- `-o` never saves the picture over the route's file, unless the route was changed along a pipe.
- A door shuts again, and a turnstile's arms turn with a copy and miss it.
- A pause is taken late, and with your own waits alone, no one frame of it could be dropped.
- Making sure of the pauses only stops once its work is used up, and the report says so.
- `autowait` changes nothing unless it shortens the loop, and the right waits are drawn.
- The picture with a `beat` is the very one that `loop` gives for that length.
- The SVG shows what was planned. A player in the tests works out each shape in each frame from the
  markup alone. The commute and a few hundred random routes are checked that way against the route's
  steps: the loop and its rate, the frame that each time shows, a copy's journey across the seam, its
  size as drawn, the doors' leaves, posts and lights, the rotors, the cars and the roofs. The player
  isn't a browser, and the road's width and the decorations were only checked by eye.

The tests also compare the search with one that tries every combination of pauses.

## Known limits

A minute-long route with up to a hundred waits usually takes well under a second, even as a random
scribble, and so does a weave of fifty crossings with `autowait`. But the search never settles for a
longer loop to save time, and some routes take much longer.
- A plain route of five hours takes a few seconds. One that zigzags in rows can take from ten seconds
  to over forty.
- Thousands of waits are slow, even with no crossing. A straight road with 6,000 ran for 45 s without
  finishing.
- It can take minutes if a route with hundreds of waits, yours or automatic, has to be lengthened a
  lot. There's no telling how long if a dozen passes share one crossing and all have long waits. Fewer
  or shorter waits, or asking for a longer loop, cure that.
- Some close weaves stall in short loops, and need a longer one. With `autowait`, a weave of 13 rows
  by 13 columns, 74 pixels apart, with `loop 19`, gave nothing in 100 s.
- A close weave of 625 crossings usually takes a few seconds and 1.5 to 3 GB of memory, and larger ones
  take more.

The command gives no warning of these:
- The report doesn't say that beats were passed over.
- Machines may run through each other.
- Only whole frames are shown and checked, so fast copies may hop through each other between two.
- A lift hides the mark of a wait at either end.
- A fast traveler's bend is drawn with corners.
- Rounding means that moving a route can, rarely, change its loop.

## Fine points

NOTES.md has the rules that must always hold, and the smaller rules that this page leaves out.

### Room around a machine

The traveler may touch a door's post, and may use the doorway again. The steps just before and after a
door have to clear its posts too, so a door's step has to be 1.52 travelers long if one meets it at a
right angle.

A lift's car extends 0.72 travelers each way, and its corners have a radius of 0.26. The traveler may
overlap the ground that it sweeps in just one unbroken stretch: stepping on, riding and stepping off.
Any other overlap is refused, even between two frames, though touching a corner is allowed. The rest
of the road also has to stay 1.25 travelers from the line of the ride.

### Very short steps and very long journeys

Each step is rounded to a whole number of frames, and takes at least one. So many short steps can
make the traveler crawl, or hurry: a straight 600 pixels takes 6 s as one step, and 24 s as 600. The
report warns of that, just below its Journey line:

    Speed: short steps take 600 frames in place of 150

The first number is the frames that all the steps take, without the start or pauses. The second is the
sum of their unrounded times, each at its own pace, to the nearest frame. You're only warned if they
differ by more than a fifth of the second, and by at least `fps` frames. Longer steps, or a `bend` in
place of a traced curve, cure it.

A journey may have 1,000,000 frames at most before any pauses, counting the start as one. Pauses may
take it past that. A longer one is refused at the first step that takes it over, even with `--frame`.

### Automatic waits

`autowait N` permits automatic pauses of up to N frames each, where N is from 0 to 100,000. It covers
the steps below it, until the next `autowait`, and may stand anywhere, any number of times.
`autowait 0` turns them off, which is how a route begins.

A *spot* is the traveler's position in one frame, before any pauses. It belongs to the step that leads
to it, so the start belongs to none.
- A spot is *on a crossing* if another, earlier or later, is less than 1.25 travelers from it, and one
  between the two is at least 2 travelers from it. So roads that merge or double back count too.
- A spot is *free* if it isn't on a crossing, it's out of reach of every door, lift and turnstile, and
  its step is covered with an N above 0.
- Before each run of spots on a crossing, the last free spot gets a wait, however far back that is,
  with the N of its own step. Runs that lead back to one spot share its wait. If a `wait` line of
  yours is on that spot, it keeps its own limit, and none is added.

The loop is the shortest that works with both kinds of wait. If your own can give that loop alone, no
automatic pause is taken, and the picture and the report are as they'd be without `autowait`. An
automatic wait is only drawn if the traveler pauses there.

When it takes automatic pauses, the command makes sure that no pause is needless. On a close weave that
could take minutes, so it stops after a fixed amount of work, which takes a second or two and is the
same on every run. Only then, the report ends with `Some pauses may be needless`. The loop is still the
shortest, and no copies overlap, but the journey may be longer than it has to be.

### Beats

Copies that miss each other in one loop can meet in a longer one. If no permitted pauses work in the
rounded length, you get the first whole number of beats after it in which some do, even past 100,000
frames. A `wait` or an `autowait` may win those beats back.

With a `beat`, the report's journey and pauses are those that are drawn, but "In 50 frames, with no
pauses" still speaks of the loop that you asked for.

### Capturing a video

To capture a video, set the browser to k/fps or (k + 0.5)/fps seconds for frame k. Every animated part
begins a quarter of a frame early, so neither time is on the line between two frames.

### Saving over the route

`-o` won't replace the route's own file, and exits with 2 instead. If the route comes from standard
input or a pipe, that means any ordinary file that holds exactly the same bytes, and isn't empty. A route
that was changed along the pipe isn't recognized, so `sed s/30/20/ a.route | queueing - -o a.route`
does replace it.
