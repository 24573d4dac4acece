#!/usr/bin/env python3
"""A page of any list has to come promptly, even if thousands of samples share an origin."""
import time

from service import PORTS, call, running

CROWD = 4000
MOST_SECONDS = 2  # A page should take a small fraction of this.


def add_sample(number, **origins):
    return call("POST", "/samples", {"number": number, "crop": "barley", **origins})["id"]


def add_twins(count):
    """Adds pairs of samples that share a donor number, as most duplicates do."""
    return [
        tuple(
            add_sample(f"T-{n}{twin}", donor_numbers=[{"institute": "VIR", "number": str(n)}])
            for twin in "ab"
        )
        for n in range(count)
    ]


def add_crowd():
    """Adds samples that all share both kinds of origin."""
    unknown = [{"institute": "USDA", "number": "unknown"}]
    return [
        add_sample(f"B-{n}", collection_site="Ethiopia", donor_numbers=unknown) for n in range(CROWD)
    ]


def first_items(path, pages):
    items, after = [], ""
    for _ in range(pages):
        started = time.monotonic()
        page = call("GET", f"{path}?after={after}")
        assert (took := time.monotonic() - started) < MOST_SECONDS, f"{path} took {took:.1f} s"
        items += page["items"]
        if not (after := page.get("next")):
            break
    return items


def first_pairs(path, pages):
    return [(item["sample_id"], item["other_id"]) for item in first_items(path, pages)]


def check():
    twins, crowd = add_twins(300), add_crowd()
    for pair in twins[:150]:
        call("POST", "/groups", {"sample_ids": pair})
        call("POST", "/requests", {"sample_id": pair[1], "seeds": 1})
        call("POST", "/sites", {"name": f"Vault {pair[0]}"})

    for path in ["/groups", "/requests", "/sites"]:
        assert len(first_items(path, 2)) == 150
    assert len(first_items("/samples", 100)) == 2 * len(twins) + CROWD

    # These pages go past the last match of the crowd's first sample.
    expected = twins[150:] + [(a, b) for a in crowd[:2] for b in crowd if a < b]
    assert first_pairs("/suggestions", 45) == expected[:4500]
    assert first_pairs(f"/samples/{crowd[-1]}/suggestions", 2) == [(crowd[-1], b) for b in crowd[:200]]


with running(PORTS[:1]):
    check()
