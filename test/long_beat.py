#!/usr/bin/env python3
# The largest beats are drawn, even if they take the loop past what `loop` can ask for.
import os, subprocess

RUNS = [
    (
        "loop 100000\nbeat 99999\nstart 0 0\ndoor 200 0\nturnstile 300 0\nlift 400 0",
        [],
        "Loop: 199,998 frames (7999.92 s), 2 beats of 99,999 frames\n",
    ),
    # The longest journey, with room for only one copy at a time.
    (
        "beat 100000\nfps 37037\nspeed 1\nsize 30\nstart 0 0\nwalk 27 0",
        ["--frame", "0"],
        "Loop: 1,000,000 frames (27.00 s), 10 beats of 100,000 frames\n",
    ),
]

for route, options, reported in RUNS:
    done = subprocess.run(
        [os.environ["PROGRAM"], "-", *options],
        input=route,
        text=True,
        capture_output=True,
        timeout=30,
    )
    assert done.returncode == 0 and done.stdout.endswith("</svg>\n"), (route, done.stderr)
    assert done.stderr.startswith(reported), (route, done.stderr)
