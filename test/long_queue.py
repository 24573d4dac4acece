#!/usr/bin/env python3
"""A page of suggestions takes under a second with 20,000 samples, 4,000 of them from one site.

The samples are saved as an upgrade leaves them, so two copies that start together have to index them.
"""
import time

from service import PORTS, call, run_sql, running, skip_without

SAMPLES, TWINS = 20_000, 300
CROWD = range(5, SAMPLES + 1, 5)
MOST_SECONDS = 1

# Every fifth sample is from Ethiopia, and the rest are four to a site. All are named "Local", and
# each has a second name that one other has. The last 300 have the donor numbers of the first 300.
ROWS = f"""
    insert into sample (number, number_key, crop, names, donor_numbers, collection_site)
    select 'W-' || n, 'w-' || n, 'wheat', array['Local', 'Variety ' || n % {SAMPLES // 2}],
      jsonb_build_array(
        jsonb_build_object('institute', 'USDA', 'number', 'PI ' || n % {SAMPLES - TWINS})),
      case when n % 5 = 0 then 'Ethiopia' else 'Village ' || n / 5 end
    from generate_series(1, {SAMPLES}) n;
    insert into unindexed_sample select id from sample;
"""

# Ethiopia's samples end up in 80 groups, each ruled distinct from all the others.
RULINGS = """
    insert into sample_group select from generate_series(1, 80);
    update sample set group_id = 1 + id / 5 % 80 where id % 5 = 0;
    insert into distinction (first_id, second_id, reason, curator_id, curator_name)
    select 5 * a, 5 * b, 'Their DNA differs.', 1, 'admin'
    from generate_series(1, 80) a, generate_series(1, 80) b where a < b;
"""


def page(path):
    """Tries a slow page again, since other scripts share the machine."""
    for _ in range(5):
        started = time.monotonic()
        reply = call("GET", path)
        if (took := time.monotonic() - started) < MOST_SECONDS:
            return reply
    raise AssertionError(f"{path} took {took:.1f} s")


def listed(path, pages=1):
    items, after = [], ""
    for _ in range(pages):
        reply = page(f"{path}&after={after}")
        items += [(item["strength"], item["sample_id"], item["other_id"]) for item in reply["items"]]
        after = reply.get("next")
    return items


def check():
    strong = [("strong", n, SAMPLES - TWINS + n) for n in range(1, TWINS + 1)]
    villages = [(a, b) for a in range(1, 100) for b in range(a + 1, a + 4) if a % 5 and a // 5 == b // 5]
    namesakes = [(a, a + SAMPLES // 2) for a in CROWD[:100]]
    likely = [("likely", a, b) for a, b in sorted(villages + namesakes)[:100]]
    weak = [("weak", 5, b) for b in CROWD[1:101]]

    assert listed("/suggestions?crop=Wheat", pages=4) == strong + likely
    assert listed("/suggestions?strength=likely") == likely
    assert listed("/suggestions?strength=weak") == weak
    assert listed("/suggestions?crop=rye") == []
    assert listed("/samples/5/suggestions?") == [strong[4], ("likely", 5, 10_005)] + weak[:98]

    # This is the slowest page, since it has to look at all eight million pairs.
    run_sql(RULINGS)
    assert listed("/suggestions?strength=weak") == []
    assert listed("/samples/5/suggestions?") == []
    assert len(page("/distinctions?sample_id=200")["items"]) == 79


skip_without("psql")

with running(PORTS[:1]):
    run_sql(ROWS)

with running(PORTS):
    check()
