# Duplicate Seed Collections

An HTTP service on Postgres for a seed bank. It suggests duplicate samples from their shared origins, best first, lets a curator group them or rule them distinct, sends breeders' open requests to each group's healthiest sample, and decides which duplicates can be retired without losing a backup or a restriction. NOTES.md has the rules that the spec left open, such as what counts as viable or fresh seed.

## Running it
Postgres 14 or later has to be installed.

    export ADMIN_TOKEN=$(openssl rand -hex 16)
    stet run        # serves http://127.0.0.1:8080, on a development database
    stet release    # builds it into out/, to run on the Postgres that DATABASE_URL names

HOST and PORT say where it listens, and HOSTS which names it answers to. Several copies can share a database. On an empty one, with the same ADMIN_TOKEN:

```sh
api() { curl -s "127.0.0.1:${PORT:-8080}$1" -H "Authorization: Bearer $ADMIN_TOKEN" ${2:+--json "$2"}; echo; }
tested='"germination":{"percent":92,"tested_on":"2026-11-02"}'
api /sites '{"name":"Main vault"}'
api /sites '{"name":"Svalbard"}'
api /samples '{"number":"W-1","crop":"wheat","names":["Turkey Red"],"donor_numbers":[{"institute":"USDA","number":"PI 1234"}]}'
api /samples '{"number":"W-2","crop":"wheat","names":["Crimean"],"donor_numbers":[{"institute":"USDA","number":"pi-1234"}]}'
api /samples/1/packets '{"site_id":1,"seeds":900,"origin":"USDA","conditions":["SMTA"],'$tested'}'
api /samples/2/packets '{"site_id":2,"seeds":300,"origin":"VIR","conditions":["SMTA"],'$tested'}'
api /requests '{"sample_id":2,"seeds":50}'
api /suggestions                      # W-1 and W-2 share a donor number
api /groups '{"sample_ids":[1,2]}'
api /requests/1                       # now served by W-1
api /samples/2/retirement '{}'        # refused, as W-2 is the only seed at a second site
api /samples/1/packets '{"site_id":2,"seeds":500,"origin":"USDA","conditions":["SMTA"],'$tested'}'
api /samples/2/retirement '{}'        # retired
api /groups/1
```

### Matching text
Text is shown as it was typed, but compared without regard to case, invisible characters or extra spaces. Two more rules hold wherever it's compared, and each has limits.
- **İ, I, ı and i are one letter,** in every language. So words that differ only in that match, as "kır" does "kir". As values they don't conflict, and two sites or sample numbers can't differ by just that. Other accents still count, so "Şanlıurfa" isn't "Sanliurfa", and "í" isn't "i".
- **The apostrophes ' ’ ‘ are one character, and so are the hyphens and dashes - ‐ – —.** So a dash can't tell two sites, numbers or values apart from a hyphen. Marks that only look like these, such as ʼ, ´, the minus sign − and the non-breaking hyphen, are still different. So is leaving one out, so "Xian" and "Xi'an" can be two sites. Other punctuation counts too, as in "Vault 1.2" and "Vault 12", except that suggestions ignore it in origins and names.

### Upgrading
After the migration `rekey_samples`, the server works out the keys of all saved text again, and the index for suggestions, before it first serves. That takes about 12 s for 50,000 samples with half a million traits, or three minutes if every key changes. If it's interrupted, the next start finishes it. Stop older copies first, since they can't record sites, samples or traits after it, or start again. Nothing that was recorded is changed or removed, and NOTES.md says how saved sites, numbers and traits count once they match. A group may turn out to have a conflict. It's then asked for a reason at its next trait, confirmation or retirement, and its plan says `reason_needed`. Past retirements stand, so look at `is_backup` in a group's view to see if one relied on a site that was saved twice.

The migration `replace_origins_with_clues` replaces the index of origins with one that has names too. The server fills it from the saved samples before it first serves, which takes about 4 s for 20,000, or half a minute if each has all the names and donor numbers that it may. Stop older copies first, since they can't record, correct or suggest samples after it, or start again. A `next` from an older build's suggestions gets 400.

A group's primary is worked out at each request, and the migration `drop_stored_primary` removes the column that older builds kept it in. Stop older copies first, since they can't serve groups or requests after it, or start again. A saved group whose primary was tested long ago may show another at once. Past retirements stand, so look at `is_backup` in a group's view to see if one left it short.

The migration `respell_keys` rewrites the keys that text is compared by, which takes about 6 s for half a million traits. Stop older copies first, since they can't record most traits after it, or start again.

## Routes
The roles are `breeder`, `technician`, `curator` and `admin`, and each may do all that those before it may. A field with `?` is optional.

| Route | From | Body, or what it does |
|-|-|-|
| `POST /accounts` | admin | `name`, `role` |
| `POST /accounts/:id/token` | admin | Returns a new bearer token, and ends the last. It refuses account 1, whose only token is ADMIN_TOKEN |
| `POST /sites` | curator | `name` |
| `POST /samples` | technician | `number`, `crop`, `names?`, `donor_numbers?` (each an `institute` and a `number`), `collection_site?` |
| `PATCH /samples/:id` | technician | Any of those but `number` |
| `POST /samples/:id/traits` | technician | `name`, `value`, and a curator's `reason?` |
| `POST /samples/:id/trials` | technician | `name`, `year`, `result` |
| `POST /samples/:id/packets` | technician | `site_id`, `seeds`, `origin`, `conditions`, `germination?` |
| `PUT /packets/:id/germination` | technician | `percent`, `tested_on` |
| `PUT /packets/:id/seeds` | technician | `seeds` |
| `GET /sites`, `/samples?number=`, `/samples/:id`, `/groups` | breeder | The collection |
| `GET /suggestions?strength=&crop=`, `/samples/:id/suggestions?strength=` | technician | Possible duplicates, with their `shared` origins, `shared_names` and `conflicting_traits`. They go by `strength`: `strong`, `likely`, then `weak` |
| `POST /distinctions` | curator | Two `sample_ids`, `reason`. Rules them distinct, or refuses with `same_group` or `already_distinct`. They and their groups are then neither suggested nor grouped together |
| `POST /distinctions/:id/withdrawal` | curator | `reason`. Ends it, or refuses with `already_withdrawn` |
| `GET /distinctions?sample_id=` | technician | Oldest first, each with its reason, curator and time, and its `withdrawal` or null |
| `POST /groups` | curator | `sample_ids`, `reason?`. It also adds to groups and merges them |
| `GET /groups/:id` | breeder | Its primary, names, conditions, sites, trials, samples, packets and curators' decisions. A site's `is_backup` says whether the samples that aren't retired have 300 fresh seeds there today. Sites whose names match are listed as one |
| `DELETE /groups/:id` | curator | Dissolves it, unless a sample is retired |
| `DELETE /groups/:id/samples/:sample_id` | curator | Takes that sample out, and dissolves the group if only one would stay. It refuses with `retired` if the sample is retired or all the others are, and with `too_few_sites` or `loses_restriction` if a past retirement relies on its seed |
| `GET /groups/:id/retirement-plan` | technician | Samples that can all be retired, and why the others stay |
| `POST /samples/:id/retirement` | curator | Retires it, or refuses with `is_primary`, `reason_needed`, `too_few_sites` or `loses_restriction` |
| `POST /requests` | breeder | `sample_id`, `seeds` |
| `GET /requests?status=`, `/requests/:id` | breeder | The sample that was asked for, and the one that serves it. A breeder sees only their own |
| `POST /requests/:id/cancellation` | breeder | Cancels an open request |
| `POST /requests/:id/shipment` | technician | `packet_id`. Fills the request, and takes its seeds from that packet. If no fresh packet of the primary has enough, it may be from another of the group's samples |

A list has up to 100 `items`, and its `next` goes in `?after=`. A refusal by a rule is a 409 with an `error` and a `code`. `reason_needed` also lists the `traits`, and `ruled_distinct` the `distinction_ids`. A write that's repeated with the same `idempotency-key` header is done once, apart from making a token. `GET /healthz` needs no token, and doesn't check the database.

## What's proved, and what's tested
### Proved
Seed is *viable* if its latest test gave at least 85%, and *fresh* if that test is also at most 3,653 days old.

Each decision below is proved for any records that it's given, whenever the call returns. The work around it is only tested: loading the right records, leaving out retired samples' seed, reading today's date, and then refusing, saving and replying as was decided. So is matching spellings, which includes counting saved sites whose names match as one, and the proofs take two spellings that don't match as two different sites, traits, conditions or origins.
- **A site is a backup** (src/counts.stet) exactly when its fresh packets add up to at least 300 seeds.
- **A retirement** (src/safeguards.stet) from a group is allowed exactly when the sample isn't the primary, no conflict was found in the group that lacks a reason, two sites stay backups, and each of its sharing conditions stays on at least 300 fresh seeds. A refusal's reason is true, and a missing reason comes before all but being the primary. If the conditions of samples that were retired earlier are all still on 300 fresh seeds, they stay on that many too. This holds at the time of the retirement, and a later shipment, recount or aging test may leave less.
- **Taking a sample out after a retirement** (src/taking_out.stet) is refused for its seed in just four cases. The group would lose a backup and have fewer than two, or would lose a site's last seed and have seed at fewer than two. Or a retired sample's condition would go from at least 300 fresh seeds to fewer, or from some seed to none. So a group with two backups keeps two, and one with any seed keeps some, as does each of those conditions. What's kept may be a single seed that won't germinate. Refusing with `retired` is only tested, and the database doesn't check the four cases again.
- **A plan** (src/safeguards.stet) lists each of the group's remaining samples once, to retire or to keep. It retires none if a conflict was found that lacks a reason. Those to retire can all go, in any order, as long as the date and the rest of the group stay the same. No other sample could go with them. The reason for keeping a sample is true once they've gone, so it may still be possible to retire it in their place. Another choice might retire more. That it tries the weakest first is only tested.
- **Conflicts** (src/conflicts.stet). A trait is found to need a reason exactly when two samples have different values for it and no one decision covers both. Which values a decision covers, and refusing a grouping or a trait that lacks its reason, aren't proved. The database checks for a missing reason, as below.
- **Suggestions** (src/ranking.stet). A pair is listed exactly when it shares a donor number or a collection site, isn't in one group and isn't kept apart by a distinction. Its strength is as NOTES.md says. From any place in a list, the pairs come strong, likely, weak and then by their ids, with none skipped or repeated. No grouping or ruling changes a pair's place. Finding what samples share, keeping crops apart, cutting the pairs into pages with a `next`, and what's shown of each are only tested.
- **The primary** (src/health.stet) is the sample with the most seeds expected to germinate in its fresh packets. A tie goes by viable packets, then by all tested packets, and then to the earliest sample. So it has fresh seed if any of the group's remaining samples does. The same goes for viable seed, and for any seed that's expected to germinate. Retiring another sample doesn't change that day's primary.
- **A request may be filled** (src/health.stet) only from the primary if one of its fresh packets has enough seeds, and otherwise from any of the group's remaining samples. So if one of those has a viable packet with enough, some sample that's allowed has one too. Refusing a packet that's too small or isn't viable is only tested.

### Checked at each commit
The database refuses a commit that breaks one of these, whichever route wrote it (src/rules.stet). They're checked at run time, and aren't proved. They trust the service to say which spellings are the same.
- A trait that's recorded, or a sample that's grouped, leaves no conflict of its own without a written reason. That's a curator's or an admin's, and is never altered. An upgrade may uncover a conflict, and no sample is retired from a group that has one with no reason.
- A new site's name or sample's number matches no other, and a new trait is its sample's only one of that name.
- Two samples with a standing distinction aren't in one group.
- A distinction and its withdrawal each have a reason and name a curator or an admin, and neither is ever changed or deleted.
- When a sample is retired, its group keeps at least 300 fresh seeds at each of two sites whose names don't match, and each of the sample's conditions on at least 300. A retirement is never undone. A row that's inserted as retired isn't checked, though no route inserts one.
- A group always has at least two samples, and a retired sample is always in a group.
- A group always has a sample that isn't retired, and its healthiest on that day is never the one that's retired.
- A request is filled from the sample that was asked for or its group, and not from a retired sample. A row that's inserted as filled isn't checked, though no route inserts one.
- A trial is recorded under its sample's number. Trials, sample numbers, and packets' origins and conditions never change, and no trial or packet is deleted.

### Only tested
That covers the rest of suggestions, the refusals about distinctions, the rest of taking a sample out, views, redirects, that every reply agrees on the primary, the rest of a shipment, roles, keeping breeders apart, and that the routes accept what they should.
- **A plain model** (src/model.tests) shares no code with the service. Generated steps group, dissolve, take samples out, rule distinct, withdraw, record traits, trials and packets, recount, retest, retire, ask, ship, cancel and let days pass. The server has to agree with it on each refusal, distinction, packet, request, listed primary, group's view and plan. Generated groups are also aged by a day, offered packet by packet for a request, and retired, when the database has to refuse what the model does. Each of their samples is also taken out after a retirement. Other runs start from the first release's database, with traits in several spellings, conflicts that have no reason, or sites whose names match. It has four samples, so it reaches none of the size limits, and it leaves out corrections to a sample. It says which pairs are still suggested, but doesn't rank them.
- **Suggestions.** Every page of a generated collection is compared with a plain list of its pairs, and with a plain ranking on both sides of the limit for common.
- **Spellings.** Generated respellings go to each route that compares text, and are also saved as earlier builds did and then upgraded. Every letter is tried in each case, and every punctuation mark.
- **Upgrades** (src/upgrades.tests). That they keep what was recorded, and finish after a failure. The tests save rows as the earlier builds did, and don't run those builds.
- **Breeders' privacy.** An access test tries each route as another breeder. Two more run a scene with and without a breeder's request, or with two different ones, and compare all that another breeder is sent. Those leave out the two things that NOTES.md says a breeder can tell, and timing.
- **Races** between retirements, shipments, distinctions, withdrawals, taking samples out, and changes to a group's traits, members and seed.
- **test/largest.py** runs the largest allowed group through two copies of the built program.
- **test/crowded.py** times each list's pages when 4,000 samples share an origin.
- **test/full_pages.py** checks and times a page of groups and one of requests, for 100 groups of the largest size. It needs psql.
- **test/long_queue.py** has two copies index 20,000 saved samples, 4,000 from one site, and holds each page of suggestions to a second, at the best of five tries. It needs psql. A page reads all the shared donor numbers, sites and names, so it slows as those grow. At that size it takes about 0.2 s. If every sample has 20 names and 20 donor numbers it takes 0.6 to 1 s, or up to 1.7 s until Postgres has vacuumed them.
- **test/most_distinctions.py** rules every two of 50 samples distinct, and withdraws all of that. It also races rulings and groupings through two copies.
- **test/taking_out.py** has two copies race to take samples out of groups of 3 and of 50, until each is dissolved.
- **test/upgrading.py** has two copies upgrade the largest group when all its keys are out of date, and then retires from it. It needs psql.
