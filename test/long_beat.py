#!/usr/bin/env python3
# The largest beats are drawn, even if they take the loop past what `loop` can ask for.
from routes import LONGEST_CRAWL
from runner import draw

report = draw("loop 100000\nbeat 99999\nstart 0 0\ndoor 200 0\nturnstile 300 0\nlift 400 0").report
assert report.startswith("Loop: 199,998 frames (7999.92 s), 2 beats of 99,999 frames\n"), report

# This has room for only one copy at a time.
report = draw(f"beat 100000\n{LONGEST_CRAWL}", still=True).report
assert report.startswith("Loop: 1,000,000 frames (27.00 s), 10 beats of 100,000 frames\n"), report
