# Reviews

## 2027-01-08, at 7d92d06
One bug was found. Everything below was seen in the built program, with two copies on one Postgres.

### Bug: Turkish text in another case is taken as different text
NOTES.md says that text is compared without regard to case. That fails for words with the Turkish letters İ/i and I/ı, which a wheat collection will have. The first two results come with no warning.

| Input | The right answer | What the program did |
|-|-|-|
| Add the sites "İzmir" and "izmir". Give A 500 fresh seeds at each, and B 400 at a third site. Group them, and retire B | The second site gets `name_taken`, as "ANKARA" does after "Ankara". B then gets `too_few_sites`, since all the other seed is in one place (rule 2) | It added both sites, and "İZMİR" too. B was retired, and the view shows İzmir as two backups |
| Give A the trait "Dane rengi" = "kırmızı", and B "DANE RENGİ" = "beyaz". Group them with no reason | `reason_needed`, since one trait has two values (rule 1) | 201 |
| Record two wheat samples from "Diyarbakır" and "DİYARBAKIR" | They're suggested, since they share a site (rule 10) | Nothing was suggested. The same goes for "Şanlıurfa" and "ŞANLIURFA" |
| Give A "Dane rengi" = "kırmızı", and B "Dane rengi" = "KIRMIZI". Group them with no reason | 201, since the values agree | `reason_needed` |

### For the owner to decide
These follow NOTES.md or are left open by it, but could hurt a user. The worst is first.
1. **A group that's just short can lose all of a retired sample's backup.** R is retired, B has 300 fresh seeds at each of two sites and R's condition, and C has no seed. Taking B out is refused. After one seed is shipped from each of B's packets, it gets 204. The group then has no seed and no active packet with that condition. Requests for R go to C, and B's packets get `wrong_sample` until B is grouped again.
2. **A sample of another variety can be stuck as the primary.** R is retired, B has 400 seeds at one site, and C has 900 at another and turns out to be another variety. Taking C or R out, dissolving the group and ruling B and C distinct are all refused. A request for B has to be filled from C, since B's own packet gets `wrong_sample`. This is the second open question in NOTES.md.
3. **A shipment can empty a retired sample's backup.** One request for 300 seeds took all the seed at one of the two sites, which was also the last with the retired sample's condition. It got 204, with no warning.
4. **A redirect can drop a restriction.** A request for a sample whose only packet says "No commercial use" was filled from the primary's unrestricted packet, and shows no conditions.
5. **A reason covers conflicts that its curator never saw.** A curator is refused for one trait, a second conflict is recorded, and the curator tries again with "Color fades". The decision lists both traits under that reason.
6. **Some conflicts need no reason.** The genotypes "RR" and "rr" count as one value, and "seed color" is compared with neither "seed colour" nor "seed_color". Before grouping, a conflicting value can also just be overwritten, and the old one isn't kept.
7. **A test's date can't be corrected to an earlier one.** If 2006 is typed as 2026, the right date gets `older_test`. The packet counts as fresh until it's counted as empty and recorded again.
8. **A retirement can strand an open request.** A request for 600 seeds of B stayed open with no packet that could fill it, once B and its packet of 700 were retired.

### Tried, with nothing else found
- 150 random runs of 70 steps against a model written for this review: grouping, traits and reasons, taking out, dissolving, distinctions, retiring and shipping. Packets were on both sides of 300 seeds, 85% and 3,653 days. Refusals, redirects and suggested pairs all agreed.
- A stranger and each role on the restricted routes, a replaced token through both copies, and idempotency keys that were repeated, reused and shared by two breeders.
- Up to 32 callers at once, who recorded, grouped, took samples out and shipped from one packet, and a retirement racing the taking out of its backup.
- Killing the server partway through 400 shipments, and repeating them all after a restart. Each took its seed once.
- NULs, lone surrogates, quotes, and text that grows when it's normalized, in names, traits, packets and trials. Odd dates, numbers, cursors and corrections. None got a 500.
- 150,000 samples, and then 20,000 groups and 20,000 distinctions. A page of suggestions took at most 1.5 s, and the other calls tried under 0.1 s. So did the view of a group with 3,001 decisions. The fullest group was left to test/largest.py, which wasn't run.

## 2027-01-08, a second review, at f8e308b
This looked where the review above didn't, mainly at upgrades, a failing database and mending mistakes. One new bug was found, and it only affects an upgraded database. Everything below was seen in the built program. The code hasn't changed since that review, so its bug and its gaps are still open.

### Bug: an upgrade hides a conflict, and leaves a trait that can't be corrected
On the first release (80c1f4c), give A "Height(cm)" = 120 and then "Height (cm)" = 100. Give B "Height (cm)" = 120, and both the collection site "Ambo". That build refuses to group them, with `reason_needed`. Stop it, and start today's build on the same database. README.md says that both of A's spellings stay, but not that one stops counting.

| Input | The right answer | What the program did |
|-|-|-|
| `GET /suggestions` | Height is in the pair's `conflicting_traits`, as it was before the upgrade | The list is empty |
| Group A and B with no reason | `reason_needed`, since "Height (cm)" is 100 for A and 120 for B (rule 1) | 201. The group's view shows both values under that same name |
| Then record "Height (cm)" = 120 for A | It replaces the 100, since a trait has one value | 204, but the 100 stays. A now has two traits named "Height (cm)", of 100 and 120 |

### For the owner to decide
These follow README.md or NOTES.md, or are left open by them, but could hurt a user. The worst is first.
1. **A mistaken merge can give a retired sample to another variety for good.** A and the retired R1 are one group, and B and the retired R2 are another. A and B each have two backups. One confirmation of A and B merges the groups, with no warning. Dissolving, taking R2 out and ruling A and R2 distinct are then all refused. Taking B out gets 204, though B is R2's real backup. Requests for R2 go to A, and B's packet gets `wrong_sample`.
2. **A conflict that an upgrade uncovers doesn't stop a retirement.** The first release grouped "Height(cm)" = 60 with "Height (cm)" = 140, with no reason. After the upgrade, the plan offered the second sample, and it was retired with no reason ever written.
3. **One place can pass for two backups by its punctuation.** "Xi'an" and "Xi’an" were added as two sites, and a retirement was allowed with all the remaining seed there. "Main vault" and "Mainvault" from the first release did the same after the upgrade. README.md says to look for those, but no route merges or removes a site. In the same way, the traits "Farmer's rating" and "Farmer’s rating" don't conflict.
4. **A mistyped condition blocks its sample's retirement.** A packet with "SMAT" for "SMTA" was counted as empty and recorded again, as NOTES.md says to. Its sample still gets `loses_restriction`, and the group's view lists "SMAT".
5. **Empty packets use up a sample's 100.** With 100 empty ones, regrown seed gets `too_many`, and no route removes a packet. Each move or mended slip uses one.
6. **Old seed can be shipped while there's fresh.** A packet last tested in 1975 filled a request, though the same sample had 900 fresh seeds.
7. **A suggestion can show no conflict where confirming it has one.** A has no color and is grouped with the red B, and C is white. The pair of A and C has no `conflicting_traits`, but confirming it gets `reason_needed`.
8. **Some origins are missed, and some are overrated.** Nothing is suggested for "Cañete" and "Canete", "Ta'izz" and "Taʿizz", "ΛΑΡΙΣΑ" and "Λάρισα", or "PI 1234" and "PI 001234". Two samples with the donor number "n/a" from "unknown" are `strong`, and so are "IR8-12-3" and "IR81-2-3".
9. **The whole queue fails in a very large collection.** With 600,000 samples in pairs that share two names and two donor numbers, `GET /suggestions?limit=1` gets 507. With 400,000 it took 2.7 s. The list for one crop of 100,000 still worked.

### Tried, with nothing else found
- Upgrading from the first release. Samples, groups, requests, a token and an idempotency key came through as they were. The build from before the last ticket still starts afterward.
- 1,500 random traits with accents and invisible characters, recorded before and after the upgrade. All matched but one, which had a soft hyphen between two combining marks.
- Indexing 200,000 saved samples at startup, which took 30 s. With a million requests and 450,000 packets, lists of requests, a shipment and a retirement each took under 0.1 s.
- Cutting the database's connections ten times a second, during 900 shipments and 900 new samples through two copies. Each 503 was retried with its key, and each call was done once.
- Corrections that raced each other and a grouping, 300 times. None was lost, and no group had two crops. 16 callers raced past the limits on packets, trials, traits, open requests and a group's size, and each limit held exactly.
- A group of 50 samples with all the packets, conditions, traits and trials allowed. Twelve views or plans at once took at most 5.2 s. Retiring, taking out and regrouping all succeeded while another caller kept recounting its seed.
- Corrections with nulls, unknown or repeated fields and partial donor numbers. Empty filters, a path cut short on `DELETE`, and text that looks like SQL arrays or placeholders.
