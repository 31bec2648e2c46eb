#!/usr/bin/env python3
# A route's length alone mustn't make the command slow. Each of these lasts for hours, and
# would take a minute or more if every place were compared with every other.
import itertools, os, subprocess

ROUTES = [
    "speed 1\nstart 0 0\nwalk 20000 0",
    "speed 15\nstart 0 0\nwalk 1 150\nbend 0 -150",
    "speed 50\nstart -90000 0\ndoor 90000 0\nlift 90000 90\nwalk 90000 90000\nwait 40\n"
    "turnstile 0 90000\nwalk 40 -90000",
]

runs = [*itertools.product(ROUTES, ["", "loop 1"]), *itertools.product(ROUTES[:2], ["size 100000"])]
for route, setting in runs:
    done = subprocess.run(
        [os.environ["PROGRAM"], "-", "--frame", "0"],
        input=f"{route}\n{setting}".encode(),
        capture_output=True,
        timeout=30,
    )
    assert done.returncode == 0 and done.stdout.endswith(b"</svg>\n"), (route, setting, done.stderr)
