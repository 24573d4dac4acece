#!/usr/bin/env python3
"""A page of suggestions has to come promptly, even if thousands of samples share an origin."""
import time

from service import PORTS, call, running

CROWD = 4000
MOST_SECONDS = 2  # A page should take a small fraction of this.

with running(PORTS[:1]):
    for n in range(CROWD):
        call("POST", "/samples", {"number": f"B-{n}", "crop": "barley", "collection_site": "Ethiopia"})
    started = time.monotonic()
    assert len(call("GET", "/suggestions")["items"]) == 100
    assert (took := time.monotonic() - started) < MOST_SECONDS, f"it took {took:.1f} s"
