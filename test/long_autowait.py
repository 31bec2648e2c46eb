#!/usr/bin/env python3
# Finding the automatic waits mustn't make a long route slow. Each of these has 450,000 frames or
# more, and would take minutes if every spot were compared with every other.
import os, subprocess

ROUTES = [
    ("speed 1\nstart 0 0\nwalk 20000 0", "Journey: 500,001 frames"),
    # All of it is on a crossing.
    ("speed 20\nstart -90000 0\nwalk 90000 0\nwalk -90000 0", "Journey: 450,001 frames"),
    # Every spot is near every other.
    ("fps 37037\nspeed 1\nsize 30\nstart 0 0\nwalk 27 0", "Journey: 1,000,000 frames"),
    ("size 100000\nspeed 15\nstart 0 0\nwalk 1 150\nbend 0 -150", "Journey: 471,006 frames"),
    # The longest journey, with a pause that takes it past a million frames.
    (
        "speed 25\nsize 6\nstart 0 0\nwalk 50 0\nwalk 50 25\nwalk 25 25\nwalk 25 -100000\n"
        "walk 100000 -100000\nwalk 100000 100000\nwalk -100000 100000\nwalk -100000 -100000\n"
        "walk -1000 -100000\nwalk -1000 899",
        "Pauses:\n  line 8, near 25 8: 9 frames\n",
    ),
]

for route, reported in ROUTES:
    done = subprocess.run(
        [os.environ["PROGRAM"], "-", "--frame", "0"],
        input=f"autowait 30\n{route}",
        text=True,
        capture_output=True,
        timeout=30,
    )
    assert done.returncode == 0 and done.stdout.endswith("</svg>\n"), (route, done.stderr)
    assert reported in done.stderr, (route, done.stderr)
