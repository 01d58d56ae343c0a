#!/usr/bin/env python3
"""Fills a truck with shuffled dumps that have two gaps, and then the quotas of restorations and trucks."""
import concurrent.futures
import json
import os
import random
import sys

sys.path.insert(0, os.path.join(os.path.dirname(os.path.abspath(__file__)), "support"))
from server import call, dump_of, get, get_in_a_second, history, register, rule, running, upload

SIZE, STEP, LOST = 1024, 700, 500
rng = random.Random(1)
recorded = rng.randbytes(4_000_000)

ends, expected, start = [], [], 0
for count in [3000, 1500, 500]:
    ends += [start + SIZE + i * STEP for i in range(count)]
    expected.append(recorded[start:ends[-1]])
    start = ends[-1] + LOST
rng.shuffle(ends)

with running():
    register("T1", SIZE)
    for end in ends:
        upload("T1", *dump_of(recorded, SIZE, end))

    stretches = history("T1")["stretches"]
    assert [get(stretch["url"]) for stretch in stretches] == expected
    assert all(stretch["before"] == stretch["after"] == "gap" for stretch in stretches)
    assert len(json.loads(get("/trucks/T1/dumps"))["dumps"]) == 5000
    for stretch, whole in zip(stretches, expected):
        for at in [stretch["dumps"][0], stretch["dumps"][-1]]:
            assert get(f"/trucks/T1/dumps/{at['dump']}/stretch") == whole

    # A full truck refuses a new dump, but still recognizes one that it has.
    assert call("POST", "/trucks/T1/dumps?write_position=0", bytes(SIZE))[0] == 403
    memory, position = dump_of(recorded, SIZE, ends[0])
    assert call("POST", f"/trucks/T1/dumps?write_position={position}", memory)[0] == 200

    # One ruling may name every dump. Withdrawn dumps still fill the quota.
    every = list(range(1, 5001))
    assert rule("T1", withdraw=every[::-1])[1]["withdraw"] == every
    assert call("POST", "/trucks/T1/dumps?write_position=0", bytes(SIZE))[0] == 403
    previewed = rule("T1", "rulings/preview", restore=every)[1]["stretches"]
    assert rule("T1", restore=every)[0] == 201
    restored = get_in_a_second("/trucks/T1/history")["stretches"]
    for shown in [previewed, restored]:
        assert [stretch["dumps"] for stretch in shown] == [stretch["dumps"] for stretch in stretches]

    # That used all the restorations, but withdrawing has no quota.
    assert rule("T1", withdraw=every)[0] == 201
    for route in ["rulings", "rulings/preview"]:
        status, reply = rule("T1", route, restore=[1])
        assert (status, reply["error"]) == (403, "over_quota")
    assert len(get_in_a_second("/trucks/T1/versions")["versions"]) == 5003

    with concurrent.futures.ThreadPoolExecutor(8) as pool:
        list(pool.map(lambda n: register(f"T{n}", SIZE), range(2, 10_001)))
    assert len(json.loads(get("/trucks"))["trucks"]) == 10_000
    one_more = json.dumps({"name": "extra", "recorder_bytes": SIZE})
    assert call("POST", "/trucks", one_more, {"content-type": "application/json"})[0] == 403
