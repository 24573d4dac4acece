#!/usr/bin/env python3
"""A page of groups or requests works out each primary, even for 100 groups of the largest size."""
import time

from service import PORTS, call, run_sql, running, skip_without

GROUPS, SAMPLES, PACKETS = 100, 50, 100
MOST_SECONDS = 10  # A page should take a small fraction of this.

# The routes would take too long to record these. Each group's last sample has the most seed, but
# its test is old, so the one before it is the primary.
ROWS = f"""
    insert into sample_group select from generate_series(1, {GROUPS});
    insert into sample (id, number, number_key, crop, names, donor_numbers, group_id)
    select n, 'W-' || n, 'w-' || n, 'wheat', array[]::text[], '[]', 1 + (n - 1) / {SAMPLES}
    from generate_series(1, {GROUPS * SAMPLES}) n;
    insert into packet (
      sample_id, site_id, origin, conditions, condition_keys, seeds, germination, tested_on)
    select id, 1, 'VIR', array['SMTA'], array['smta'], 1000000 + id, 90,
      case when id % {SAMPLES} = 0 then '1975-05-01' else current_date end
    from sample, generate_series(1, {PACKETS});
"""


def check_page(path, field):
    started = time.monotonic()
    items = call("GET", path)["items"]
    assert (took := time.monotonic() - started) < MOST_SECONDS, f"{path} took {took:.1f} s"
    assert [item[field] for item in items] == [SAMPLES * (n + 1) - 1 for n in range(GROUPS)]


def check():
    call("POST", "/sites", {"name": "Vault"})
    run_sql(ROWS)
    for n in range(GROUPS):
        call("POST", "/requests", {"sample_id": 1 + SAMPLES * n, "seeds": 1})

    check_page("/groups", "primary_id")
    check_page("/requests", "sample_id")


skip_without("psql")

with running(PORTS[:1]):
    check()
