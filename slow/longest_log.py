#!/usr/bin/env python3
"""Makes the longest log that a truck's quotas allow, and times it and its histories after a crash.

It takes about four minutes. Run it in an empty folder, with the built program in PROGRAM and a free
port in PORT.
"""
import json
import os
import random
import sys

sys.path.insert(0, os.path.join(os.path.dirname(os.path.abspath(__file__)), "../test/support"))
from server import dump_of, get, get_in_a_second, register, rule, running, upload

SIZE, STEP, COUNT = 1024, 700, 5000
recorded = random.Random(1).randbytes(SIZE + (COUNT - 1) * STEP)
dumps = range(1, COUNT + 1)

with running():
    register("T1", SIZE)
    for i in range(COUNT):
        upload("T1", *dump_of(recorded, SIZE, SIZE + i * STEP))

    # JSON takes six bytes for each byte of this reason.
    for action in ["withdraw", "restore", "withdraw"]:
        for dump in dumps:
            assert rule("T1", reason="\x01" * 200, **{action: [dump]})[0] == 201

with running():
    versions = get_in_a_second("/trucks/T1/versions")["versions"]
    assert [entry["version"] for entry in versions] == list(range(1, 20_001))
    for version, withdrawn in [(5000, []), (12_500, dumps[2500:]), (15_000, []), (20_000, dumps)]:
        shown = get_in_a_second(f"/trucks/T1/history/{version}")
        assert shown["withdrawn"] == list(withdrawn)
        placed = [at["dump"] for stretch in shown["stretches"] for at in stretch["dumps"]]
        assert placed + shown["withdrawn"] == list(dumps)

    assert get("/trucks/T1/history/15000/stretches/1") == recorded
    assert get(f"/trucks/T1/dumps/{COUNT}/stretch", 409)
    assert rule("T1", restore=[1])[0] == 403
