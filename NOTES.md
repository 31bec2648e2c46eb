# Notes

## Open questions about the spec
- **Which pauses are "permitted"?** The spec doesn't say. Here the artist permits them: a `wait`
  line in the route names a spot and the longest pause there. The traveler pauses nowhere else.
- **How does she draw the route?** Here she writes it as a text file, with a line for each step.
- **How hard must the pauses be tried?** Here every combination counts, so a loop is only given up
  when none can work. On a route that's knotted enough, that can take a very long time.

## Rules that must always hold
1. The picture repeats exactly after a whole number of frames.
2. Every copy makes the identical journey, from the start to the end, and skips none of it.
3. No two copies overlap in any frame.
4. The traveler pauses only where I allowed it, and for no longer than I allowed.
5. My loop is lengthened only if no permitted pauses would do, and by as few frames as possible.
6. Every door is open, every lift is there and every turnstile turns for each passing copy.
