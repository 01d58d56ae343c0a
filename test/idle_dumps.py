#!/usr/bin/env python3
"""Times uploads that fit no stored dump, on trucks that idle for long."""
import os
import random
import sys
import time

sys.path.insert(0, os.path.join(os.path.dirname(os.path.abspath(__file__)), "support"))
from server import get, history, register, running, upload

KIB = 1 << 10
rng = random.Random(1)


def data(kib):
    return b"<" + rng.randbytes(kib * KIB - 2) + b">"


def check(truck, pattern, order):
    """`order` is -1 to reverse each dump's bytes."""

    def idle(kib):
        return (pattern * kib * KIB)[:kib * KIB]

    def time_upload(dump):
        began = time.monotonic()
        upload(truck, dump[::order], 0)
        return time.monotonic() - began

    def time_three():
        dumps = [data(480) + idle(544), data(64) + idle(320) + data(640), data(1024)]
        return [time_upload(dump) for dump in dumps]

    def stretches():
        shown = history(truck)
        assert shown["uncertain_join_count"] == 0
        return shown["stretches"]

    register(truck, 1024 * KIB)
    for _ in range(200):
        time_upload(data(512) + idle(512))
    rounds = [time_three()]
    assert len(stretches()) == 203

    # Dumps that share data as well as idle are still joined.
    first = data(480) + idle(544)
    second = first[400 * KIB:] + data(400)
    for dump in [first, second]:
        time_upload(dump)
    assert len(stretches()) == 204
    assert get(stretches()[0]["url"]) == (first[:400 * KIB] + second)[::order]

    # The best of several rounds leaves out the machine's other work.
    rounds += [time_three() for _ in range(7)]
    at_end, in_middle, without = map(min, zip(*rounds))
    print(f"{truck}: {at_end:.3f} s and {in_middle:.3f} s with idle, and {without:.3f} s without")
    assert max(at_end, in_middle) < 3 * without


with running():
    for name, pattern in [("zeros", b"\0"), ("text", b"IDLE-")]:
        check(name, pattern, 1)
        check(f"{name}-reversed", pattern, -1)
