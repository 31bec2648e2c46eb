#!/usr/bin/env python3
# A route's length alone mustn't make the command slow. Each of these lasts for hours, and
# would take a minute or more if every place were compared with every other.
import itertools, os, subprocess

ROUTES = [
    "speed 1\nstart 0 0\nwalk 20000 0",
    "speed 15\nstart 0 0\nwalk 1 150\nbend 0 -150",
    "speed 50\nstart -90000 0\ndoor 90000 0\nlift 90000 90\nwalk 90000 90000\nwait 40\n"
    "turnstile 0 90000\nwalk 40 -90000",
]

runs = [*itertools.product(ROUTES, ["", "loop 1"]), *itertools.product(ROUTES[:2], ["size 100000"])]
for route, setting in runs:
    done = subprocess.run(
        [os.environ["PROGRAM"], "-", "--frame", "0"],
        input=f"{route}\n{setting}".encode(),
        capture_output=True,
        timeout=30,
    )
    assert done.returncode == 0 and done.stdout.endswith(b"</svg>\n"), (route, setting, done.stderr)

# The longest journey is drawn, and pauses may take it past a million frames.
LONGEST = [
    ("fps 37037\nspeed 1\nsize 30\nstart 0 0\nwalk 27 0", "1,000,000"),
    (
        "speed 25\nsize 6\nstart 0 0\nwalk 50 0\nwalk 50 25\nwait 9\nwalk 25 25\nwalk 25 -100000\n"
        "walk 100000 -100000\nwalk 100000 100000\nwalk -100000 100000\nwalk -100000 -100000\n"
        "walk -1000 -100000\nwalk -1000 899",
        "1,000,009",
    ),
]

for route, frames in LONGEST:
    done = subprocess.run(
        [os.environ["PROGRAM"], "-", "--frame", "0", "-o", "out.svg"],
        input=route,
        text=True,
        capture_output=True,
        timeout=30,
    )
    assert done.returncode == 0 and done.stdout == "", (route, done.stderr)
    assert f"Journey: {frames} frames" in done.stderr, (route, done.stderr)
    assert open("out.svg").read().endswith("</svg>\n")
    os.remove("out.svg")
