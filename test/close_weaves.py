#!/usr/bin/env python3
# Making sure that no pause is needless mustn't stall a close weave with `autowait`.
import os, random, resource, subprocess, zlib


def weave(rows, gap, loop):
    """Returns a route along some rows, `gap` pixels apart, and then along as many columns."""
    end = (rows + 1) * gap
    lines = list(range(gap, end, gap))
    points = [(x, y) for k, y in enumerate(lines) for x in ((end, 0) if k % 2 else (0, end))]
    points.append((points[-1][0], end))
    columns = lines[::-1] if rows % 2 else lines
    points += [(x, y) for k, x in enumerate(columns) for y in ((0, end) if k % 2 else (end, 0))]
    steps = [f"{'walk' if k else 'start'} {x} {y}" for k, (x, y) in enumerate(points)]
    return "\n".join([f"loop {loop}", "autowait 30", *steps])


def seconds_used():
    usage = resource.getrusage(resource.RUSAGE_CHILDREN)
    return usage.ru_utime + usage.ru_stime


def draw(rows, gap, loop, seconds):
    """Checks that a weave gets its asked loop in time, and returns the report."""
    before = seconds_used()
    done = subprocess.run(
        [os.environ["PROGRAM"], "-", "-o", "out.svg"],
        input=weave(rows, gap, loop),
        text=True,
        capture_output=True,
        timeout=4 * seconds,
    )
    assert seconds_used() - before < seconds, (rows, gap, loop)
    assert done.returncode == 0 and open("out.svg").read().endswith("</svg>\n"), done.stderr
    assert done.stderr.startswith(f"Loop: {loop} frames ({loop / 25:.2f} s), as asked\n")
    os.remove("out.svg")
    return done.stderr


# These are small enough to be trimmed in full. The checksums are of their reports, which list every
# pause, so a faster search has to keep them.
for rows, gap, loop, checksum in [
    (11, 79, 20, 0x31ABEEAC),
    (11, 76, 22, 0xFC2AB61C),
    (13, 84, 23, 0x05D5F943),
    (14, 64, 20, 0xFCE8C6F7),
    (20, 70, 50, 0x74F25EBE),
]:
    assert zlib.crc32(draw(rows, gap, loop, seconds=5).encode()) == checksum, (rows, gap, loop)

rng = random.Random(0)
for _ in range(8):
    draw(rng.randint(16, 21), rng.randint(64, 80), loop=rng.randint(25, 50), seconds=10)

# Trimming stops at the same point on every run, and the report says so.
for rows, gap, loop, seconds, checksum in [
    (11, 64, 20, 5, 0x2B424437),
    (14, 72, 25, 5, 0xE6E25E83),
    (25, 70, 50, 20, 0x40895C3A),
]:
    report = draw(rows, gap, loop, seconds)
    assert report.endswith("\nSome pauses may be needless\n"), (rows, gap, loop)
    assert zlib.crc32(report.encode()) == checksum, (rows, gap, loop)
