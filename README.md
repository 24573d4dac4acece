# Duplicate Seed Collections

An HTTP service on Postgres for a seed bank. It suggests duplicate samples from their shared origins, lets a curator group them, sends breeders' open requests to each group's healthiest sample, and decides which duplicates can be retired without losing a backup or a restriction. NOTES.md has the choices that the spec left open, such as what counts as viable seed.

## Running it
Postgres 14 or later has to be installed.

    export ADMIN_TOKEN=$(openssl rand -hex 16)
    stet run        # serves http://127.0.0.1:8080, on a development database
    stet release    # builds it into out/, to run on the Postgres that DATABASE_URL names

HOST and PORT say where it listens, and HOSTS which names it answers to. Several copies can share a database. On an empty one, with the same ADMIN_TOKEN:

```sh
api() { curl -s "127.0.0.1:${PORT:-8080}$1" -H "Authorization: Bearer $ADMIN_TOKEN" ${2:+--json "$2"}; echo; }
tested='"germination":{"percent":92,"tested_on":"2026-11-02"}'
api /sites '{"name":"Main vault"}'
api /sites '{"name":"Svalbard"}'
api /samples '{"number":"W-1","crop":"wheat","names":["Turkey Red"],"donor_numbers":[{"institute":"USDA","number":"PI 1234"}]}'
api /samples '{"number":"W-2","crop":"wheat","names":["Crimean"],"donor_numbers":[{"institute":"USDA","number":"pi-1234"}]}'
api /samples/1/packets '{"site_id":1,"seeds":900,"origin":"USDA","conditions":["SMTA"],'$tested'}'
api /samples/2/packets '{"site_id":2,"seeds":300,"origin":"VIR","conditions":["SMTA"],'$tested'}'
api /requests '{"sample_id":2,"seeds":50}'
api /suggestions                      # W-1 and W-2 share a donor number
api /groups '{"sample_ids":[1,2]}'
api /requests/1                       # now served by W-1
api /samples/2/retirement '{}'        # refused, as W-2 is the only seed at a second site
api /samples/1/packets '{"site_id":2,"seeds":500,"origin":"USDA","conditions":["SMTA"],'$tested'}'
api /samples/2/retirement '{}'        # retired
api /groups/1
```

## Routes
The roles are `breeder`, `technician`, `curator` and `admin`, and each may do all that those before it may. A field with `?` is optional.

| Route | From | Body, or what it does |
|-|-|-|
| `POST /accounts` | admin | `name`, `role` |
| `POST /accounts/:id/token` | admin | Returns a new bearer token, and ends the last |
| `POST /sites` | curator | `name` |
| `POST /samples` | technician | `number`, `crop`, `names?`, `donor_numbers?` (each an `institute` and a `number`), `collection_site?` |
| `PATCH /samples/:id` | technician | Any of those but `number` |
| `POST /samples/:id/traits` | technician | `name`, `value`, and a curator's `reason?` |
| `POST /samples/:id/trials` | technician | `name`, `year`, `result` |
| `POST /samples/:id/packets` | technician | `site_id`, `seeds`, `origin`, `conditions`, `germination?` |
| `PUT /packets/:id/germination` | technician | `percent`, `tested_on` |
| `PUT /packets/:id/seeds` | technician | `seeds` |
| `GET /sites`, `/samples?number=`, `/samples/:id`, `/groups` | breeder | The collection |
| `GET /suggestions`, `/samples/:id/suggestions` | technician | Likely duplicates, with their shared origins and conflicting traits |
| `POST /groups` | curator | `sample_ids`, `reason?`. It also adds to groups and merges them |
| `GET /groups/:id` | breeder | Its primary, names, conditions, sites, trials, samples, packets and curators' decisions |
| `DELETE /groups/:id` | curator | Dissolves it, unless a sample is retired |
| `GET /groups/:id/retirement-plan` | technician | Samples that can all be retired, and why the others stay |
| `POST /samples/:id/retirement` | curator | Retires it, or refuses with `is_primary`, `too_few_sites` or `loses_restriction` |
| `POST /requests` | breeder | `sample_id`, `seeds` |
| `GET /requests?status=`, `/requests/:id` | breeder | The sample that was asked for, and the one that serves it. A breeder sees only their own |
| `POST /requests/:id/cancellation` | breeder | Cancels an open request |
| `POST /requests/:id/shipment` | technician | `packet_id`. Fills the request, and takes its seeds from that packet |

A list has up to 100 `items`, and its `next` goes in `?after=`. A refusal by a rule is a 409 with an `error` and a `code`, and `reason_needed` also lists the `traits`. A write that's repeated with the same `idempotency-key` header is done once, apart from making a token. `GET /healthz` needs no token.

## What's proved, and what's tested
These decisions are proved for any records that they're given. Loading the records, matching spellings and saving the result are only tested.
- **Retirement** (src/safeguards.stet). A retirement is allowed exactly when the sample isn't the primary, viable seed with a test from the last ten years stays at two sites, and each of its sharing conditions stays on such seed. A plan's samples can all go together. That a plan leaves no spare sample out is only tested.
- **Conflicts** (src/conflicts.stet). A reason is asked for on just those traits where two values differ and no one decision covers both.
- **The primary** (src/health.stet). It has the best health score, the earliest sample wins a tie, and it has viable seed if any candidate does. The score's arithmetic is only tested.

The database checks these at every commit, whichever route wrote: conflicting traits in a group have a written reason, a retirement leaves two sites, the primary is a member that isn't retired, and packets' origins and conditions, trials and sample numbers never change.

The rest is only tested: suggestions, views, redirects, shipments, roles and keeping breeders apart. The tests include races, a plain model of the rules, and test/largest.py, which runs the largest allowed group through two copies of the built program.
