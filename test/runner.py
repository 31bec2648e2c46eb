# Runs the built program for the scripts in this folder.
import os, pathlib, resource, subprocess
from typing import NamedTuple


class Drawing(NamedTuple):
    svg: str
    report: str
    seconds: float  # Of processor time, which other scripts that are running don't add to.


def seconds_used():
    usage = resource.getrusage(resource.RUSAGE_CHILDREN)
    return usage.ru_utime + usage.ru_stime


def draw(route, still=False, save=False, timeout=30):
    """Checks that a route gives a whole SVG, which is printed unless `save` asks for a file."""
    options = (["--frame", "0"] if still else []) + (["-o", "out.svg"] if save else [])
    before = seconds_used()
    done = subprocess.run(
        [os.environ["PROGRAM"], "-", *options],
        input=route,
        text=True,
        capture_output=True,
        timeout=timeout,
    )
    seconds = seconds_used() - before
    assert done.returncode == 0, (route, done.stderr)

    svg = done.stdout
    if save:
        assert svg == "", route
        svg = pathlib.Path("out.svg").read_text()
        os.remove("out.svg")
    assert svg.endswith("</svg>\n"), route
    return Drawing(svg, done.stderr, seconds)
