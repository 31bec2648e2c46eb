# Large routes for the scripts in this folder.

# Half a million frames along a straight road.
LONG_WALK = "speed 1\nstart 0 0\nwalk 20000 0"

# A bend that swings out for over five hours.
LONG_BEND = "speed 15\nstart 0 0\nwalk 1 150\nbend 0 -150"

# The longest journey, in which every spot is near every other.
LONGEST_CRAWL = "fps 37037\nspeed 1\nsize 30\nstart 0 0\nwalk 27 0"


def longest_crossing(wait=""):
    """Returns the longest journey, whose crossing needs a pause of 9 frames. `wait` goes before it."""
    return (
        f"speed 25\nsize 6\nstart 0 0\nwalk 50 0\nwalk 50 25\n{wait}walk 25 25\nwalk 25 -100000\n"
        "walk 100000 -100000\nwalk 100000 100000\nwalk -100000 100000\nwalk -100000 -100000\n"
        "walk -1000 -100000\nwalk -1000 899"
    )


def close_weave(rows, gap, loop):
    """Returns a route along some rows, `gap` pixels apart, and then along as many columns."""
    end = (rows + 1) * gap
    lines = list(range(gap, end, gap))
    points = [(x, y) for k, y in enumerate(lines) for x in ((end, 0) if k % 2 else (0, end))]
    points.append((points[-1][0], end))
    columns = lines[::-1] if rows % 2 else lines
    points += [(x, y) for k, x in enumerate(columns) for y in ((0, end) if k % 2 else (end, 0))]
    steps = [f"{'walk' if k else 'start'} {x} {y}" for k, (x, y) in enumerate(points)]
    return "\n".join([f"loop {loop}", "autowait 30", *steps])


def weave_with_waits(size):
    """Returns a route that runs along `size` rows and then across them, with waits between."""
    end = 100 * (size - 1) + 80
    steps = ["start -80 0"]
    for is_across in (False, True):
        for row in range(size):
            at = lambda along, row=row: f"{row * 100} {along}" if is_across else f"{along} {row * 100}"
            is_forward = (row % 2 == 0) != is_across
            stops = range(-50, end - 100, 100) if is_forward else range(end - 30, 0, -100)
            steps += [f"walk {at(stop)}\nwait 30" for stop in stops]
            last = end if is_forward else -80
            steps.append(f"walk {at(last)}")
            if row < size - 1:
                steps.append(f"bend {at(last, row + 1)}")
        if not is_across:
            steps += [f"walk -80 {end}", f"walk 0 {end}"]
    return "\n".join(steps)
