#!/usr/bin/env python3
"""Rules every two of a largest group's samples distinct, with the longest reasons, and undoes that.

Then two copies of the built program race to rule on samples and to group them.
"""
from concurrent.futures import ThreadPoolExecutor
from itertools import combinations

from service import PORTS, call, running

SAMPLES = 50
REASON = {"reason": "é" * 500}


def check():
    ids = [
        call("POST", "/samples", {"number": f"W-{n}", "crop": "wheat", "collection_site": "Ambo"})["id"]
        for n in range(SAMPLES)
    ]
    ruled = [
        call("POST", "/distinctions", {"sample_ids": pair, **REASON})["id"]
        for pair in combinations(ids, 2)
    ]
    assert call("GET", "/suggestions")["items"] == []
    assert call("POST", "/groups", {"sample_ids": ids}, expect=[409])["distinction_ids"] == ruled

    for distinction in ruled:
        call("POST", f"/distinctions/{distinction}/withdrawal", REASON)
    assert [item["id"] for item in call("GET", "/distinctions")["items"]] == ruled[:100]
    assert len(call("GET", "/suggestions")["items"]) == 100
    call("POST", "/groups", {"sample_ids": ids})


def race(*calls):
    """Sends one call to each copy at once, and returns the codes of those that are refused."""
    def send(path_and_ids, port):
        path, ids = path_and_ids
        return call("POST", path, {"sample_ids": ids, **REASON}, expect=[201, 409], port=port)

    with ThreadPoolExecutor(2) as pool:
        return [reply["code"] for reply in pool.map(send, calls, PORTS) if "code" in reply]


def check_races():
    for n in range(30):
        a, b, c, d, e = [call("POST", "/samples", {"number": f"{x}-{n}", "crop": "rye"})["id"] for x in "ABCDE"]
        assert race(("/distinctions", [a, b]), ("/groups", [a, b])) in [["same_group"], ["ruled_distinct"]]
        assert race(("/distinctions", [c, e]), ("/distinctions", [e, c])) == ["already_distinct"]
        assert race(("/groups", [c, d]), ("/groups", [d, e])) == ["ruled_distinct"]


with running(PORTS):
    check()
    check_races()
