#!/usr/bin/env python3
# Plays the built program's SVGs frame by frame, from nothing but their XML, at their real size.
import itertools, math, pathlib
from xml.etree import ElementTree
from routes import weave_with_waits
from runner import draw

SVG = "{http://www.w3.org/2000/svg}"


def values(group, first, frames):
    """Returns a group's value in each frame."""
    for child in group:
        if "values" in child.attrib:
            return child.get("values").split(";")
    return [first] * frames


def point(text):
    return tuple(map(int, text.split(",")))


def positions(group, frames):
    first = group.get("transform").removeprefix("translate(").removesuffix(")")
    return [point(text) for text in values(group, first, frames)]


def play(drawing, frames, diameter, lifts):
    """Checks a picture, and returns the length of its journey in frames."""
    root = ElementTree.fromstring(drawing.svg)

    # Everything that moves shares one loop, at 25 frames a second.
    for animation in root.iterfind(".//*[@values]"):
        assert len(animation.get("values").split(";")) == frames
        assert animation.get("dur") == f"{frames / 25:g}s"
        assert animation.get("begin") == "-0.01s"
        assert animation.get("calcMode") == "discrete"
        assert animation.get("repeatCount") == "indefinite"

    # The eye follows a copy from one drawing to the next, each time that the loop comes round.
    journey = []
    for traveler in root.iterfind(".//*[@class='traveler']"):
        shown = traveler[0]
        visibility = values(shown, shown.get("visibility"), frames)
        for place, state in zip(positions(shown.find(SVG + "g"), frames), visibility):
            journey.append(place if state == "visible" else None)
    while journey[-1] is None:
        journey.pop()

    road = [point(text) for text in root.find(f".//{SVG}polyline").get("points").split()]
    without_pauses = lambda places: [place for place, _ in itertools.groupby(places)]
    assert without_pauses(journey) == without_pauses(road)

    for frame in range(frames):
        for one, other in itertools.combinations(journey[frame::frames], 2):
            assert math.dist(one, other) >= diameter * 10, (frame, one, other)

    # Whoever is in a shaft is in its car.
    cars = [positions(car[0], frames) for car in root.iterfind(".//*[@class='car']")]
    assert len(cars) == lifts
    for car in cars:
        riders = [age for age, place in enumerate(journey) if place in car]
        assert len(riders) > 10 and all(journey[age] == car[age % frames] for age in riders)

    return len(journey)


def with_autowait(route):
    """Returns the route with one `autowait` in place of all its waits."""
    return "\n".join(["autowait 30"] + [line for line in route.split("\n") if line != "wait 30"])


commute = (pathlib.Path(__file__).resolve().parent.parent / "examples" / "commute.route").read_text()
for route in [commute, with_autowait(commute)]:
    assert play(draw(route), frames=50, diameter=28, lifts=2) == 1536

# Ten minutes and 256 crossings still fit in two seconds.
for route in [weave_with_waits(16), with_autowait(weave_with_waits(16))]:
    assert play(draw(route), frames=50, diameter=24, lifts=0) > 14_000

# Two minutes and 64 crossings take under a second.
drawing = draw(with_autowait(weave_with_waits(8)))
assert play(drawing, frames=50, diameter=24, lifts=0) > 3_000
assert drawing.seconds < 1
