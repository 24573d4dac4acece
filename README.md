# Duplicate Seed Collections

A seed bank often holds the same variety under several numbers, because different institutes donated it. This service helps the bank find those duplicates, and stop keeping the spare ones without losing a backup or a sharing condition. Technicians record what the bank holds, curators decide what belongs together, and breeders ask for seed. It's an HTTP service that keeps its data in Postgres.

## The words that it uses
- A **sample** is one lot of a crop that the bank has received, under a number of its own. It has names, traits such as its seed color, and past trials. Its origins are its donors' numbers for it, and the site where it was collected.
- A **packet** is some of a sample's seed at one storage site. It has a count, its own origin and its own sharing conditions, such as "No commercial use". It's **viable** if it isn't empty and its latest germination test gave at least 85%. It's **fresh** if that test is also at most 3,653 days old, which is ten years, by the date in UTC. Those figures are the same for every crop.
- A **group** is two or more samples that a curator has confirmed as one variety. If they have different values for a trait, that's a **conflict**, and the curator has to write a reason. A curator can also record a **distinction**, which says that two samples aren't duplicates.
- A group's **primary** is its healthiest sample, which is the one with the most seeds expected to germinate in its fresh packets. Breeders' open requests for any of the group's samples go to it. It can change just because a day has passed.
- A **backup** is a storage site where the group has at least 300 fresh seeds.
- To **retire** a sample is to stop counting and shipping its seed, for good. Its records stay. The primary can't be retired. Another sample can only be if the rest of its group has two backups, and has each of its sharing conditions on at least 300 fresh seeds.

## Finding and retiring a duplicate
You need Stet, Postgres 14 or later, and curl 7.82 or later. These commands start the service at http://127.0.0.1:8080, on a development database, with its log in service.log.

```sh
export ADMIN_TOKEN=$(openssl rand -hex 16)
stet run 2> service.log &
```

The first build takes a minute or two. Once it prints `ready`, run the example below in the same shell. It needs an empty database, as there is on the first run. Each `#>` line is the answer to the command above it, with its HTTP status, and … marks a part that's left out.

```sh
api() { curl -s -w ' %{http_code}\n' "127.0.0.1:${PORT:-8080}$1" -H "Authorization: Bearer $ADMIN_TOKEN" --request "${2:-GET}" --json "${3:-}"; }
tested='"germination":{"percent":92,"tested_on":"'$(date -u +%F)'"}'

# Record two storage sites and two samples, with a packet of each.
api /sites POST '{"name":"Main vault"}'
#> {"id":1} 201
api /sites POST '{"name":"Svalbard"}'
#> {"id":2} 201
api /samples POST '{"number":"W-1","crop":"wheat","names":["Turkey Red"],"donor_numbers":[{"institute":"USDA","number":"PI 1234"}]}'
#> {"id":1} 201
api /samples POST '{"number":"W-2","crop":"wheat","names":["Crimean"],"donor_numbers":[{"institute":"USDA","number":"pi-1234"}]}'
#> {"id":2} 201
api /samples/1/packets POST '{"site_id":1,"seeds":900,"origin":"USDA","conditions":["SMTA"],'"$tested"'}'
#> {"id":1} 201
api /samples/2/packets POST '{"site_id":2,"seeds":300,"origin":"VIR","conditions":["SMTA"],'"$tested"'}'
#> {"id":2} 201

# Ask for 50 seeds of W-2.
api /requests POST '{"sample_id":2,"seeds":50}'
#> {"id":1} 201

# The samples share a donor number, so they're suggested. Confirm them as a group.
api /suggestions
#> {"items":[{"sample_id":1,"sample_number":"W-1","other_id":2,"other_number":"W-2","strength":"strong","shared":[{"kind":"donor_number","text":"USDA PI 1234"}],…
api /groups POST '{"sample_ids":[1,2]}'
#> {"id":1} 201

# W-1 is the primary, so it now serves the request.
api /requests/1
#> {"id":1,…"requested_number":"W-2","sample_id":1,"sample_number":"W-1",…} 200

# W-2 can't be retired yet, since it's the only seed at a second site.
api /samples/2/retirement POST
#> {"error":"Its group would have fewer than two sites that each hold 300 fresh seeds.","code":"too_few_sites"} 409

# Once W-1 is at both sites, the group's plan offers W-2, and it can be retired.
api /samples/1/packets POST '{"site_id":2,"seeds":500,"origin":"USDA","conditions":["SMTA"],'"$tested"'}'
#> {"id":3} 201
api /groups/1/retirement-plan
#> {"retire":[2],"keep":[{"sample_id":1,"because":"is_primary"}]} 200
api /samples/2/retirement POST
#> 204

# The group still shows both names, and has two backups.
api /groups/1
#> {"id":1,"primary_id":1,"names":[{"text":"Turkey Red",…{"text":"Crimean",…"Main vault","seeds":900,…"is_backup":true},…"Svalbard","seeds":500,…"is_backup":true}],…} 200
```

To stop the service, run `kill %1`.

## Running it for real
`stet release` builds the service into out/. It runs on the Postgres that DATABASE_URL names, and needs an ADMIN_TOKEN of at least 16 bytes, which is how the first admin signs in. HOST and PORT say where it listens, and HOSTS lists the names that it answers to. Several copies can share a database.

### Upgrading
1. Stop every older copy. Once the database is upgraded, an older build may fail to serve it or refuse to start, so don't count on going back.
2. Start the new build. It brings the database up to date from any earlier release before it serves, and if it's interrupted, the next start finishes the work. That took about 12 s for 50,000 samples with half a million traits, and three minutes when all of their text had to be matched anew. Allow a little more from the first release, or if samples have many names and donor numbers.
3. Look over the groups. Nothing that was recorded is changed or removed, and past retirements stand, but today's rules now apply to it all:
   - Two spellings of a trait may now match, and uncover a conflict. That group's plan says `reason_needed`, and its next trait, confirmation or retirement takes a curator's reason.
   - Two spellings of a site may now be one backup, and an earlier build may have been content with less seed. `is_backup` in a group's view shows whether a past retirement left it short.
   - A group whose primary was tested long ago may show another.

A `next` from an older build's suggestions may get 400, and the list then has to be started again. A token that was made for account 1 stops working, since its only token is ADMIN_TOKEN.

## Routes
Each call needs an account's bearer token. The roles are `breeder`, `technician`, `curator` and `admin`, and each may do all that those before it may. A field with `?` is optional.

| Route | From | Body, or what it does |
|-|-|-|
| `POST /accounts` | admin | `name`, `role` |
| `POST /accounts/:id/token` | admin | Returns a new bearer token, and ends the last. It refuses account 1, whose only token is ADMIN_TOKEN |
| `POST /sites` | curator | `name` |
| `POST /samples` | technician | `number`, `crop`, `names?`, `donor_numbers?` (each an `institute` and a `number`), `collection_site?` |
| `PATCH /samples/:id` | technician | Any of those but `number` |
| `POST /samples/:id/traits` | technician | `name`, `value`, and a curator's `reason?` |
| `POST /samples/:id/trials` | technician | `name`, `year`, `result` |
| `POST /samples/:id/packets` | technician | `site_id`, `seeds`, `origin`, `conditions`, `germination?` |
| `PUT /packets/:id/germination` | technician | `percent`, `tested_on` |
| `PUT /packets/:id/seeds` | technician | `seeds` |
| `GET /sites`, `/samples?number=`, `/samples/:id`, `/groups` | breeder | The collection |
| `GET /suggestions?strength=&crop=`, `/samples/:id/suggestions?strength=` | technician | Possible duplicates, with their `shared` origins, `shared_names` and `conflicting_traits`. They go by `strength`: `strong`, `likely`, then `weak` |
| `POST /distinctions` | curator | Two `sample_ids`, `reason`. Rules them distinct, or refuses with `same_group` or `already_distinct`. They and their groups are then neither suggested nor grouped together |
| `POST /distinctions/:id/withdrawal` | curator | `reason`. Ends it, or refuses with `already_withdrawn` |
| `GET /distinctions?sample_id=` | technician | Oldest first, each with its reason, curator and time, and its `withdrawal` or null |
| `POST /groups` | curator | `sample_ids`, `reason?`. It also adds to groups and merges them |
| `GET /groups/:id` | breeder | Its primary, names, conditions, sites, trials, samples, packets and curators' decisions. A site's `is_backup` says whether the samples that aren't retired have 300 fresh seeds there today. Sites whose names match are listed as one |
| `DELETE /groups/:id` | curator | Dissolves it, unless a sample is retired |
| `DELETE /groups/:id/samples/:sample_id` | curator | Takes that sample out, and dissolves the group if only one would stay. It refuses with `retired` if the sample is retired or all the others are, and with `too_few_sites` or `loses_restriction` if a past retirement relies on its seed |
| `GET /groups/:id/retirement-plan` | technician | Samples that can all be retired, and why the others stay |
| `POST /samples/:id/retirement` | curator | Retires it, or refuses with `is_primary`, `reason_needed`, `too_few_sites` or `loses_restriction` |
| `POST /requests` | breeder | `sample_id`, `seeds` |
| `GET /requests?status=`, `/requests/:id` | breeder | The sample that was asked for, and the one that serves it. A breeder sees only their own |
| `POST /requests/:id/cancellation` | breeder | Cancels an open request |
| `POST /requests/:id/shipment` | technician | `packet_id`. Fills the whole request from that packet, which has to be viable and have enough seeds. If no fresh packet of the primary has enough, it may be from another of the group's samples |

A list has up to 100 `items`, and its `next` goes in `?after=`. A refusal by a rule is a 409 with an `error` and a `code`. `reason_needed` also lists the `traits`, and `ruled_distinct` the `distinction_ids`. A write that's repeated with the same `idempotency-key` header is done once, apart from making a token. `GET /healthz` needs no token, and doesn't check the database.

## Limits that could hurt you
These are known, and are accepted as they are.

**Some mistakes can't be undone.**
- Merging two groups that each have a retired sample can't be undone, and there's no warning. One retired sample's real backup can then be taken out, and requests for it go to the other variety.
- A sample that turns out to be another variety can't leave a group while a past retirement relies on its seed. It may be the primary meanwhile, and requests for the others then go to it. A retired sample can never leave.
- A test's date can't be corrected to an earlier one. If 2006 is typed as 2026, the packet counts as fresh.
- A trial, and a packet's site, origin and conditions, can't be corrected. To mend a packet or move it, count it as empty and record a new one.
- Empty packets count toward the 100 that a sample may have, and none can be removed. Their conditions count too, so a mistyped "SMAT" for "SMTA" keeps its sample from being retired.

**Backups are only guarded when a sample is retired, or is taken out after that.**
- A shipment, a recount, a poor test or a test that grows old can leave a group with fewer than two backups, with no warning. One shipment can take the last seed that has a retired sample's condition.
- In a group that's already short, taking a sample out may leave as little as one seed at each of two sites, even if it won't germinate.

**A request may not get the seed that its breeder expects.**
- A breeder isn't asked before their request goes to the primary. The seed that's sent has its own packet's conditions, so a restriction of the sample that they asked for may be missing.
- A request reserves no seed, so a retirement can leave an open one with no packet that's large enough.
- Any viable packet of an allowed sample can be shipped, even one that was last tested in 1975 while there's fresh seed.

**A conflict can go unseen.**
- A reason covers every conflict at that moment, even one that its curator didn't see.
- A suggestion's `conflicting_traits` only compares its two samples. Confirming it may need a reason because of others in their groups.
- Case is ignored, so "RR" is the same value as "rr". İ, I, ı and i are one letter, so "kır" is "kir". A dash is the same as a hyphen. Nor can two sites or sample numbers differ in only those ways.
- Traits are free text, so "seed color" is compared with neither "seed colour" nor "seed_color". Recording a trait again replaces its value, and the old one isn't kept.

**One place can pass for two backups.**
- Sites are free text too, and none can be merged or removed. "Xian" and "Xi'an" can be two sites. So can names that differ by an accent, or by a mark that only looks like an apostrophe or a hyphen, such as ʼ, ´, the minus sign − or the non-breaking hyphen. Those also make two traits different.

**Suggestions miss some duplicates, and overrate others.**
- Accents and leading zeros count in origins, so nothing is suggested for "Cañete" and "Canete", or for "PI 1234" and "PI 001234". The same goes for "Ta'izz" and "Taʿizz".
- "n/a" counts as a donor number, so two samples that have it from "unknown" are a `strong` suggestion. So are "IR8-12-3" and "IR81-2-3", since punctuation in an origin is ignored.
- The whole queue of suggestions got 507 with 600,000 samples, though one crop's list worked. With 400,000, a page took 2.7 s.

NOTES.md has the rules that must always hold, and the finer ones, such as how text is matched and the most that a sample or a group can have.

## What's proved, and what's tested
What's proved holds for every input. Some rules are checked by the database whenever it saves a change, and the rest is only tested, on chosen and generated cases.

### Proved
Each decision below is proved for any records that it's given, whenever the call returns. The work around it is only tested: loading the right records, leaving out retired samples' seed, reading today's date, and then refusing, saving and replying as was decided. So is matching spellings, which includes counting saved sites whose names match as one, and the proofs take two spellings that don't match as two different sites, traits, conditions or origins.
- **A site is a backup** (src/counts.stet) exactly when its fresh packets add up to at least 300 seeds.
- **A retirement** (src/safeguards.stet) from a group is allowed exactly when the sample isn't the primary, no conflict was found in the group that lacks a reason, two sites stay backups, and each of its sharing conditions stays on at least 300 fresh seeds. A refusal's reason is true, and a missing reason comes before all but being the primary. If the conditions of samples that were retired earlier are all still on 300 fresh seeds, they stay on that many too. This holds at the time of the retirement, and a later shipment, recount or aging test may leave less.
- **Taking a sample out after a retirement** (src/taking_out.stet) is refused for its seed in just four cases. The group would lose a backup and have fewer than two, or would lose a site's last seed and have seed at fewer than two. Or a retired sample's condition would go from at least 300 fresh seeds to fewer, or from some seed to none. So a group with two backups keeps two, and one with any seed keeps some, as does each of those conditions. What's kept may be a single seed that won't germinate. Refusing with `retired` is only tested, and the database doesn't check the four cases again.
- **A plan** (src/safeguards.stet) lists each of the group's remaining samples once, to retire or to keep. It retires none if a conflict was found that lacks a reason. Those to retire can all go, in any order, as long as the date and the rest of the group stay the same. No other sample could go with them. The reason for keeping a sample is true once they've gone, so it may still be possible to retire it in their place. Another choice might retire more. That it tries the weakest first is only tested.
- **Conflicts** (src/conflicts.stet). A trait is found to need a reason exactly when two samples have different values for it and no one decision covers both. Which values a decision covers, and refusing a grouping or a trait that lacks its reason, aren't proved. The database checks for a missing reason, as below.
- **Suggestions** (src/ranking.stet). A pair is listed exactly when it shares a donor number or a collection site, isn't in one group and isn't kept apart by a distinction. Its strength is as NOTES.md says. From any place in a list, the pairs come strong, likely, weak and then by their ids, with none skipped or repeated. No grouping or ruling changes a pair's place. Finding what samples share, keeping crops apart, cutting the pairs into pages with a `next`, and what's shown of each are only tested.
- **The primary** (src/health.stet) is the sample with the most seeds expected to germinate in its fresh packets. A tie goes by viable packets, then by all tested packets, and then to the earliest sample. So it has fresh seed if any of the group's remaining samples does. The same goes for viable seed, and for any seed that's expected to germinate. Retiring another sample doesn't change that day's primary.
- **A request may be filled** (src/health.stet) only from the primary if one of its fresh packets has enough seeds, and otherwise from any of the group's remaining samples. So if one of those has a viable packet with enough, some sample that's allowed has one too. Refusing a packet that's too small or isn't viable is only tested.

### Checked at each commit
The database refuses a commit that breaks one of these, whichever route wrote it (src/rules.stet). They're checked at run time, and aren't proved. They trust the service to say which spellings are the same. While an upgrade works on a sample, its traits aren't checked for conflicts.
- A trait that's recorded, or a sample that's grouped, leaves no conflict of its own without a written reason. That's a curator's or an admin's, and is never altered. An upgrade may uncover a conflict, and no sample is retired from a group that has one with no reason.
- A new site's name or sample's number matches no other, and a new trait is its sample's only one of that name.
- Two samples with a standing distinction aren't in one group.
- A distinction and its withdrawal each have a reason and name a curator or an admin, and neither is ever changed or deleted.
- When a sample is retired, its group keeps at least 300 fresh seeds at each of two sites whose names don't match, and each of the sample's conditions on at least 300. A retirement is never undone. A row that's inserted as retired isn't checked, though no route inserts one.
- A group always has at least two samples, and a retired sample is always in a group.
- A group always has a sample that isn't retired, and its healthiest on that day is never the one that's retired.
- A request is filled from the sample that was asked for or its group, and not from a retired sample. A row that's inserted as filled isn't checked, though no route inserts one.
- A trial is recorded under its sample's number. Trials, sample numbers, and packets' origins and conditions never change, and no trial or packet is deleted.

### Only tested
Everything else is only tested. That covers the rest of suggestions, the refusals about distinctions, the rest of taking a sample out, views, redirects, that every reply agrees on the primary, the rest of a shipment, roles, keeping breeders apart, and that the routes accept what they should.
- **A plain model** (src/model.tests) shares no code with the service. Generated steps group, dissolve, take samples out, rule distinct, withdraw, record traits, trials and packets, recount, retest, retire, ask, ship, cancel and let days pass. The server has to agree with it on each refusal, distinction, packet, request, listed primary, group's view and plan. Generated groups are also aged by a day, offered packet by packet for a request, and retired, when the database has to refuse what the model does. Each of their samples is also taken out after a retirement. Other runs start from the first release's database, with traits in several spellings, conflicts that have no reason, or sites whose names match. It has four samples, so it reaches none of the size limits, and it leaves out corrections to a sample. It says which pairs are still suggested, but doesn't rank them.
- **Suggestions.** Every page of a generated collection is compared with a plain list of its pairs, and with a plain ranking on both sides of the limit for common.
- **Spellings.** Generated respellings go to each route that compares text, and are also saved as earlier builds did and then upgraded. Every letter is tried in each case, and every punctuation mark.
- **Upgrades** (src/upgrades.tests) are tested to keep what was recorded, and to finish after a failure. The tests save rows as the earlier builds did, and don't run those builds.
- **Breeders' privacy.** An access test tries each route as another breeder. Two more run a scene with and without a breeder's request, or with two different ones, and compare all that another breeder is sent. Those leave out the two things that NOTES.md says a breeder can tell, and timing.
- **Races** are tested between retirements, shipments, distinctions, withdrawals, taking samples out, and changes to a group's traits, members and seed.
- **test/largest.py** runs the largest allowed group through two copies of the built program.
- **test/crowded.py** times each list's pages when 4,000 samples share an origin.
- **test/full_pages.py** checks and times a page of groups and one of requests, for 100 groups of the largest size. It needs psql.
- **test/long_queue.py** has two copies index 20,000 saved samples, 4,000 from one site, and holds each page of suggestions to a second, at the best of five tries. It needs psql. A page reads all the shared donor numbers, sites and names, so it slows as those grow. At that size it takes about 0.2 s. If every sample has 20 names and 20 donor numbers it takes 0.6 to 1 s, or up to 1.7 s until Postgres has vacuumed them.
- **test/most_distinctions.py** rules every two of 50 samples distinct, and withdraws all of that. It also races rulings and groupings through two copies.
- **test/taking_out.py** has two copies race to take samples out of groups of 3 and of 50, until each is dissolved.
- **test/upgrading.py** has two copies upgrade the largest group when all its keys are out of date, and then retires from it. It needs psql.
- **test/readme.py** runs the example above, and compares its answers. It needs curl.
