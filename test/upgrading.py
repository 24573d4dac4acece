#!/usr/bin/env python3
"""Two copies upgrade the largest group together, when every one of its keys is out of date.

The rows are saved as the migrations leave them. The samples spell each trait in one of two ways,
which hid their conflicts, and all their seed is at two sites whose names match.
"""
from service import PORTS, call, run_sql, running, skip_without

SAMPLES, TRAITS, PACKETS = 50, 50, 100

# Each old key is just the text.
ROWS = f"""
    insert into site (name, name_key) values ('İzmir', 'İzmir'), ('izmir', 'izmir');
    insert into sample_group default values;
    insert into sample (number, number_key, crop, names, donor_numbers, group_id)
    select 'İZ–' || n, 'İZ–' || n, 'wheat', array[]::text[], '[]', 1
    from generate_series(1, {SAMPLES}) n;
    insert into trait (sample_id, name, name_key, value, value_key)
    select id, name, name, value, value
    from sample, generate_series(1, {TRAITS}) n,
      lpad(n::text, 100, case id % 2 when 0 then 'İ' else 'ı' end) name,
      lpad((id % 2)::text, 100, '’') value;
    insert into packet (
      sample_id, site_id, origin, conditions, condition_keys, seeds, germination, tested_on)
    select id, 1 + n % 2, 'VIR', terms, terms, 1000, 90, current_date
    from sample, generate_series(1, {PACKETS}) n,
      lateral (select array_agg(lpad(n || '.' || i, 150, 'İ')) terms from generate_series(1, 10) i) t;
    insert into unindexed_sample select id from sample;
"""


def refusal(sample):
    return call("POST", f"/samples/{sample}/retirement", expect=[409], port=PORTS[1])


def check():
    assert call("GET", "/samples?number=iz-2")["items"][0]["number"] == "İZ–2"
    assert len(refusal(2)["traits"]) == TRAITS
    plan = call("GET", "/groups/1/retirement-plan")
    assert [kept["because"] for kept in plan["keep"]] == ["is_primary"] + ["reason_needed"] * (SAMPLES - 1)

    call("POST", "/groups", {"sample_ids": [1, 2], "reason": "Their DNA matches."})
    assert refusal(2)["code"] == "too_few_sites"
    assert [site["seeds"] for site in call("GET", "/groups/1")["sites"]] == [1000 * SAMPLES * PACKETS]

    site = call("POST", "/sites", {"name": "Ankara"})["id"]
    extra = call("POST", "/samples", {"number": "extra", "crop": "wheat"})["id"]
    tested = {"percent": 90, "tested_on": call("GET", "/samples/1")["packets"][0]["tested_on"]}
    packet = {"site_id": site, "seeds": 300, "origin": "VIR", "conditions": [], "germination": tested}
    call("POST", f"/samples/{extra}/packets", packet)
    call("DELETE", f"/groups/1/samples/{SAMPLES}")
    call("POST", "/groups", {"sample_ids": [1, extra]})
    call("POST", "/samples/2/retirement")
    assert call("DELETE", f"/groups/1/samples/{extra}", expect=[409])["code"] == "too_few_sites"


skip_without("psql")

with running(PORTS[:1]):
    run_sql(ROWS)

with running(PORTS):
    check()
