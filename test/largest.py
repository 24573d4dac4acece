#!/usr/bin/env python3
"""Builds the largest group that the limits allow, and sends it through each route.

Two copies of the built program share the database, and race to retire the group's samples.
"""
import time
from concurrent.futures import ThreadPoolExecutor

from service import PORTS, call, running

SAMPLES, TRAITS, PACKETS, TRIALS = 50, 50, 100, 200


def refusal(method, path, body=None):
    return call(method, path, body, expect=[409])["code"]


def longest(size, ending):
    """A text of `size` characters, nearly all of four bytes, that differs only at its end."""
    return str(ending).rjust(size, "\U00020000")


def longest_in_bytes(size, ending):
    return "é" * ((size - 20) // 2) + str(ending).rjust(20, "0")


def packet(sample, n):
    # Samples come in twins that share their conditions, so just one of each can be retired.
    conditions = [longest_in_bytes(300, f"{(sample - 1) // 2}.{n}.{i}") for i in range(10)]
    return {
        "site_id": 1 + n % 2,
        "seeds": 10**9,
        "origin": longest_in_bytes(300, sample),
        "conditions": conditions,
        "germination": {"percent": 100, "tested_on": time.strftime("%Y-%m-%d", time.gmtime())},
    }


TRIAL = {"name": longest(100, ""), "year": 1998, "result": longest_in_bytes(1000, "")}


def add_full_sample(n):
    sample = call("POST", "/samples", {
        "number": longest(100, n),
        "crop": longest(100, ""),
        "names": [longest(100, f"{n}.{i}") for i in range(20)],
        "donor_numbers": [{"institute": longest(100, ""), "number": longest(100, i)} for i in range(20)],
        "collection_site": longest(100, ""),
    })["id"]
    for i in range(TRAITS):
        trait = {"name": longest(100, i), "value": longest(100, n)}
        call("POST", f"/samples/{sample}/traits", trait)
    for i in range(PACKETS):
        call("POST", f"/samples/{sample}/packets", packet(sample, i))
    for _ in range(TRIALS):
        call("POST", f"/samples/{sample}/trials", TRIAL)
    return sample


def check():
    for name in ["Lima", "Svalbard"]:
        call("POST", "/sites", {"name": name})
    ids = [add_full_sample(n) for n in range(SAMPLES)]
    assert refusal("POST", "/samples/1/traits", {"name": "more", "value": "x"}) == "too_many"
    assert refusal("POST", "/samples/1/packets", packet(1, 0)) == "too_many"
    assert refusal("POST", "/samples/1/trials", TRIAL) == "too_many"
    assert len(call("GET", "/samples")["items"]) == SAMPLES
    assert len(call("GET", "/samples/1")["packets"]) == PACKETS
    assert len(call("GET", "/suggestions")["items"]) == 100
    assert len(call("GET", "/samples/1/suggestions")["items"]) == SAMPLES - 1

    assert refusal("POST", "/groups", {"sample_ids": ids}) == "reason_needed"
    group = call("POST", "/groups", {"sample_ids": ids, "reason": longest_in_bytes(1000, "")})["id"]
    extra = call("POST", "/samples", {"number": "extra", "crop": longest(100, "")})["id"]
    assert refusal("POST", "/groups", {"sample_ids": [1, extra]}) == "too_many"
    call("POST", "/samples/1/traits", {"name": longest(100, 0), "value": "new", "reason": "Retested."})
    call("PATCH", "/samples/1", {"collection_site": "Crimea"})

    view = call("GET", f"/groups/{group}")
    assert len(view["packets"]) == SAMPLES * PACKETS and len(view["trials"]) == SAMPLES * TRIALS
    assert [site["is_backup"] for site in view["sites"]] == [True, True]
    assert len(call("GET", f"/groups/{group}/retirement-plan")["retire"]) == SAMPLES // 2

    request = call("POST", "/requests", {"sample_id": ids[-1], "seeds": 10**9})["id"]
    assert call("GET", f"/requests/{request}")["sample_id"] == 1
    call("POST", f"/requests/{request}/shipment", {"packet_id": 1})
    assert call("GET", "/groups")["items"][0]["primary_id"] == 2
    call("PUT", "/packets/1/seeds", {"seeds": 10**9})

    def retire(sample, port):
        return call("POST", f"/samples/{sample}/retirement", expect=[204, 409], port=port)

    with ThreadPoolExecutor(2) as pool:
        for twins in [(3, 4), (5, 6), (7, 8)]:
            codes = [reply["code"] for reply in pool.map(retire, twins, PORTS) if reply]
            assert codes == ["loses_restriction"], codes

    # Samples 3 and 4 are a retired one and the twin that keeps its conditions.
    codes = [refusal("DELETE", f"/groups/{group}/samples/{sample}") for sample in (3, 4)]
    assert sorted(codes) == ["loses_restriction", "retired"], codes
    before = call("GET", "/samples/1")
    call("DELETE", f"/groups/{group}/samples/1")
    assert call("GET", "/samples/1") == {**before, "group_id": None}
    assert call("GET", "/groups")["items"] == [{"id": group, "primary_id": 2}]


with running(PORTS):
    check()
