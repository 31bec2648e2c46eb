#!/usr/bin/env python3
# Making sure that no pause is needless mustn't stall a close weave with `autowait`.
import random, zlib
from routes import close_weave
from runner import draw


def report_for(rows, gap, loop, seconds):
    """Checks that a weave gets its asked loop in time, and returns the report."""
    drawing = draw(close_weave(rows, gap, loop), save=True, timeout=4 * seconds)
    assert drawing.seconds < seconds, (rows, gap, loop)
    assert drawing.report.startswith(f"Loop: {loop} frames ({loop / 25:.2f} s), as asked\n")
    return drawing.report


# These are small enough to be trimmed in full. The checksums are of their reports, which list every
# pause, so a faster search has to keep them.
for rows, gap, loop, checksum in [
    (11, 79, 20, 0x31ABEEAC),
    (11, 76, 22, 0xFC2AB61C),
    (13, 84, 23, 0x05D5F943),
    (14, 64, 20, 0xFCE8C6F7),
    (20, 70, 50, 0x74F25EBE),
]:
    assert zlib.crc32(report_for(rows, gap, loop, seconds=5).encode()) == checksum, (rows, gap, loop)

rng = random.Random(0)
for _ in range(8):
    report_for(rng.randint(16, 21), rng.randint(64, 80), loop=rng.randint(25, 50), seconds=10)

# Trimming stops at the same point on every run, and the report says so.
for rows, gap, loop, seconds, checksum in [
    (11, 64, 20, 5, 0x2B424437),
    (14, 72, 25, 5, 0xE6E25E83),
    (25, 70, 50, 20, 0x40895C3A),
]:
    report = report_for(rows, gap, loop, seconds)
    assert report.endswith("\nSome pauses may be needless\n"), (rows, gap, loop)
    assert zlib.crc32(report.encode()) == checksum, (rows, gap, loop)
