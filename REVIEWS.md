# Reviews

## 2027-01-08, at 7d92d06
One bug was found. Everything below was seen in the built program, with two copies on one Postgres.

### Bug: Turkish text in another case is taken as different text
NOTES.md says that text is compared without regard to case. That fails for words with the Turkish letters İ/i and I/ı, which a wheat collection will have. The first two results come with no warning.

| Input | The right answer | What the program did |
|-|-|-|
| Add the sites "İzmir" and "izmir". Give A 500 fresh seeds at each, and B 400 at a third site. Group them, and retire B | The second site gets `name_taken`, as "ANKARA" does after "Ankara". B then gets `too_few_sites`, since all the other seed is in one place (rule 2) | It added both sites, and "İZMİR" too. B was retired, and the view shows İzmir as two backups |
| Give A the trait "Dane rengi" = "kırmızı", and B "DANE RENGİ" = "beyaz". Group them with no reason | `reason_needed`, since one trait has two values (rule 1) | 201 |
| Record two wheat samples from "Diyarbakır" and "DİYARBAKIR" | They're suggested, since they share a site (rule 10) | Nothing was suggested. The same goes for "Şanlıurfa" and "ŞANLIURFA" |
| Give A "Dane rengi" = "kırmızı", and B "Dane rengi" = "KIRMIZI". Group them with no reason | 201, since the values agree | `reason_needed` |

### For the owner to decide
These follow NOTES.md or are left open by it, but could hurt a user. The worst is first.
1. **A group that's just short can lose all of a retired sample's backup.** R is retired, B has 300 fresh seeds at each of two sites and R's condition, and C has no seed. Taking B out is refused. After one seed is shipped from each of B's packets, it gets 204. The group then has no seed and no active packet with that condition. Requests for R go to C, and B's packets get `wrong_sample` until B is grouped again.
2. **A sample of another variety can be stuck as the primary.** R is retired, B has 400 seeds at one site, and C has 900 at another and turns out to be another variety. Taking C or R out, dissolving the group and ruling B and C distinct are all refused. A request for B has to be filled from C, since B's own packet gets `wrong_sample`. This is the second open question in NOTES.md.
3. **A shipment can empty a retired sample's backup.** One request for 300 seeds took all the seed at one of the two sites, which was also the last with the retired sample's condition. It got 204, with no warning.
4. **A redirect can drop a restriction.** A request for a sample whose only packet says "No commercial use" was filled from the primary's unrestricted packet, and shows no conditions.
5. **A reason covers conflicts that its curator never saw.** A curator is refused for one trait, a second conflict is recorded, and the curator tries again with "Color fades". The decision lists both traits under that reason.
6. **Some conflicts need no reason.** The genotypes "RR" and "rr" count as one value, and "seed color" is compared with neither "seed colour" nor "seed_color". Before grouping, a conflicting value can also just be overwritten, and the old one isn't kept.
7. **A test's date can't be corrected to an earlier one.** If 2006 is typed as 2026, the right date gets `older_test`. The packet counts as fresh until it's counted as empty and recorded again.
8. **A retirement can strand an open request.** A request for 600 seeds of B stayed open with no packet that could fill it, once B and its packet of 700 were retired.

### Tried, with nothing else found
- 150 random runs of 70 steps against a model written for this review: grouping, traits and reasons, taking out, dissolving, distinctions, retiring and shipping. Packets were on both sides of 300 seeds, 85% and 3,653 days. Refusals, redirects and suggested pairs all agreed.
- A stranger and each role on the restricted routes, a replaced token through both copies, and idempotency keys that were repeated, reused and shared by two breeders.
- Up to 32 callers at once, who recorded, grouped, took samples out and shipped from one packet, and a retirement racing the taking out of its backup.
- Killing the server partway through 400 shipments, and repeating them all after a restart. Each took its seed once.
- NULs, lone surrogates, quotes, and text that grows when it's normalized, in names, traits, packets and trials. Odd dates, numbers, cursors and corrections. None got a 500.
- 150,000 samples, and then 20,000 groups and 20,000 distinctions. A page of suggestions took at most 1.5 s, and the other calls tried under 0.1 s. So did the view of a group with 3,001 decisions. The fullest group was left to test/largest.py, which wasn't run.
