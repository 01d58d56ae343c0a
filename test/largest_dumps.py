#!/usr/bin/env python3
"""Takes dumps of the largest recorder through every route, with a crash in between."""
import concurrent.futures
import json
import os
import random
import sys

sys.path.insert(0, os.path.join(os.path.dirname(os.path.abspath(__file__)), "support"))
from server import call, dump_of, get, history, register, rule, running, upload

SIZE = 32 << 20
recorded = random.Random(1).randbytes(3 * SIZE)

# The second overlaps the first in all but a byte, and the third overlaps it in just 64.
ends = [SIZE + 1000, SIZE + 1001, 2 * SIZE + 937]
dumps = [dump_of(recorded, SIZE, end) for end in ends]

with running():
    register("big", SIZE)
    with concurrent.futures.ThreadPoolExecutor(3) as pool:
        numbers = list(pool.map(lambda dump: upload("big", *dump), dumps))

    # Dumps of nothing but filler fit in the most ways.
    register("idle", SIZE)
    for position in [0, 1]:
        upload("idle", bytes(SIZE), position)

    # Strangers that fit in just one way, by half a recorder of filler.
    register("half", SIZE, min_overlap=SIZE // 2)
    upload("half", b"x" * (SIZE // 2) + bytes(SIZE // 2), 0)
    upload("half", bytes(SIZE // 2) + b"y" * (SIZE // 2), 0)

    too_large = {"content-length": str(SIZE + 1)}
    assert call("POST", "/trucks/big/dumps?write_position=0", headers=too_large)[0] == 413

with running():
    for number, (memory, _) in zip(numbers, dumps):
        assert get(f"/trucks/big/dumps/{number}") == memory

    [stretch] = history("big")["stretches"]
    expected = recorded[1000:ends[-1]]
    assert get(stretch["url"]) == expected
    part = get(stretch["url"], 206, {"range": f"bytes={SIZE - 5000}-{SIZE + 4999}"})
    assert part == expected[SIZE - 5000:SIZE + 5000]
    assert get(f"/trucks/big/dumps/{numbers[2]}/stretch") == expected

    assert rule("big", withdraw=[numbers[0]])[0] == 201
    assert get(history("big")["stretches"][0]["url"]) == expected[1:]
    assert get(f"/trucks/big/dumps/{numbers[0]}") == dumps[0][0]

    assert [stretch["after"] for stretch in history("idle")["stretches"]] == ["uncertain"] * 2
    assert b'"ways":%d' % (SIZE - 63) in get("/trucks/idle/history/2/uncertain-joins")

    assert len(history("half")["stretches"]) == 2
    [join] = json.loads(get("/trucks/half/history/2/uncertain-joins"))["uncertain_joins"]
    assert join["reason"] == "filler" and join["overlaps"]["longest"] == SIZE // 2
