#!/usr/bin/env python3
"""Two copies of the built program race to take the samples out of a group."""
from concurrent.futures import ThreadPoolExecutor
from itertools import cycle

from service import PORTS, call, running


def race(name, size):
    """Takes out all but one at once, so that whichever call comes last dissolves the group."""
    ids = [call("POST", "/samples", {"number": f"{name}-{n}", "crop": "wheat"})["id"] for n in range(size)]
    group = call("POST", "/groups", {"sample_ids": ids})["id"]

    def take_out(sample, port):
        call("DELETE", f"/groups/{group}/samples/{sample}", expect=[204], port=port)

    with ThreadPoolExecutor(4) as pool:
        list(pool.map(take_out, ids[1:], cycle(PORTS)))

    call("GET", f"/groups/{group}", expect=[404])
    assert [call("GET", f"/samples/{sample}")["group_id"] for sample in ids] == [None] * size


with running(PORTS):
    for n in range(30):
        race(n, 3)
    race("largest", 50)
