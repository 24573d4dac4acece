#!/usr/bin/env python3
"""Rules every two of a largest group's samples distinct, with the longest reasons, and undoes that."""
from itertools import combinations

from service import PORTS, call, running

SAMPLES = 50
REASON = {"reason": "é" * 500}


def check():
    ids = [
        call("POST", "/samples", {"number": f"W-{n}", "crop": "wheat", "collection_site": "Ambo"})["id"]
        for n in range(SAMPLES)
    ]
    ruled = [
        call("POST", "/distinctions", {"sample_ids": pair, **REASON})["id"]
        for pair in combinations(ids, 2)
    ]
    assert call("GET", "/suggestions")["items"] == []
    assert call("POST", "/groups", {"sample_ids": ids}, expect=[409])["distinction_ids"] == ruled

    for distinction in ruled:
        call("POST", f"/distinctions/{distinction}/withdrawal", REASON)
    assert [item["id"] for item in call("GET", "/distinctions")["items"]] == ruled[:100]
    assert len(call("GET", "/suggestions")["items"]) == 100
    call("POST", "/groups", {"sample_ids": ids})


with running(PORTS[:1]):
    check()
