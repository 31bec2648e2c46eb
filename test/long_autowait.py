#!/usr/bin/env python3
# Finding the automatic waits mustn't make a long route slow. Each of these has 450,000 frames or
# more, and would take minutes if every spot were compared with every other.
from routes import LONG_BEND, LONG_WALK, LONGEST_CRAWL, longest_crossing
from runner import draw

for route, reported in [
    (LONG_WALK, "Journey: 500,001 frames"),
    # All of it is on a crossing.
    ("speed 20\nstart -90000 0\nwalk 90000 0\nwalk -90000 0", "Journey: 450,001 frames"),
    (LONGEST_CRAWL, "Journey: 1,000,000 frames"),
    (f"size 100000\n{LONG_BEND}", "Journey: 471,006 frames"),
    # Its pause takes it past a million frames.
    (longest_crossing(), "Pauses:\n  line 8, near 25 8: 9 frames\n"),
]:
    report = draw(f"autowait 30\n{route}", still=True).report
    assert reported in report, (route, report)
