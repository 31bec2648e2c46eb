#!/usr/bin/env python3
# A route's length alone mustn't make the command slow. Each of these lasts for hours, and
# would take a minute or more if every place were compared with every other.
from routes import LONG_BEND, LONG_WALK, LONGEST_CRAWL, longest_crossing
from runner import draw

WITH_MACHINES = (
    "speed 50\nstart -90000 0\ndoor 90000 0\nlift 90000 90\nwalk 90000 90000\nwait 40\n"
    "turnstile 0 90000\nwalk 40 -90000"
)

for route in [LONG_WALK, LONG_BEND, WITH_MACHINES]:
    draw(route, still=True)
    draw(f"{route}\nloop 1", still=True)

for route in [LONG_WALK, LONG_BEND]:
    draw(f"{route}\nsize 100000", still=True)

# The longest journey is drawn, and pauses may take it past a million frames.
for route, frames in [(LONGEST_CRAWL, "1,000,000"), (longest_crossing("wait 9\n"), "1,000,009")]:
    report = draw(route, still=True, save=True).report
    assert f"Journey: {frames} frames" in report, (route, report)
