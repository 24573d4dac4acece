# Notes

## Rules that must always hold
1. Samples with conflicting recorded traits are never in one group without a curator's written reason, unless an earlier build grouped them and didn't see the conflict. No sample is retired while its group has such a conflict.
2. A retirement never leaves its group with fewer than two sites that each hold 300 fresh seeds, or one of the sample's conditions on fewer than 300 fresh seeds.
3. Two spellings that match never hide a conflict or count as two backups, whenever they were saved.
4. Every packet keeps its own origin and sharing conditions, and past trials keep their original sample numbers. Taking a sample out of a group never changes a packet, a trial or a written reason.
5. An upgrade never loses or alters what anyone recorded.
6. A group always has at least two samples, whatever the order or timing of the calls.
7. On any day, a group's primary is its healthiest sample that isn't retired, and every reply agrees on which that is. Breeders' open requests go to it.
8. A request is only ever filled from the sample that was asked for or its group, and never from a retired sample.
9. A breeder never sees or cancels another breeder's request.
10. Two samples with a standing distinction are never in one group, whatever the order or timing of the calls. A distinction and its withdrawal each have a curator's or an admin's written reason, and are never altered or lost.
11. Two samples of a crop that share an origin are always suggested, unless they're in one group or a distinction keeps them apart. Grouping or ruling between pages never makes the later pages skip or repeat a pair that's still suggested.

## Other rules
README.md explains the words, and has the routes and the limits that could hurt a user.

### Text
- Text is shown as it was typed. New or saved, it's compared without regard to case, invisible characters or extra spaces. İ, I, ı and i are one letter, the apostrophes ' ’ ‘ are one character, and so are the hyphens and dashes - ‐ – —. The name of a trait or a site also ignores spaces altogether, so "Height(cm)" is "Height (cm)", and suggestions ignore both spaces and punctuation in origins and names. Nothing else is taken as the same, so 1 1/2 isn't 11/2, and a height of 100 conflicts with one of 101.
- No new site or sample can take a name or a number that matches another's, but records that an earlier build saved all stay if they've come to match.
  - Such sites count as one in retirements, plans, taking samples out and a group's view, which lists them as the earliest that has one of the group's packets. Each is still in the list of sites, and each of their ids still takes packets and is shown on them.
  - A search by number finds all such samples.
  - Where a sample has one trait in several spellings, each value is shown, and is compared with the other samples' values but not with its own. They count as one of its 50 traits, and recording that trait again replaces them all.

### Tests and trials
- A germination test can't be in the future, or older than the packet's latest. One on the same day replaces it. A trial can't be in a future year.

### Suggestions and distinctions
- A donor number is only shared if its institute is too. A vague origin such as "Ethiopia" or "unknown" is a shared one, but a name alone suggests nothing.
- A donor number, a collection site or a name is *common* if more than 20 samples of that crop have it now, counting grouped and retired ones. A suggestion is `strong` if the two share a donor number that isn't common, otherwise `likely` if they share a site or a name that isn't common, and otherwise `weak`. That's counted anew for each page, so recording or correcting a sample between pages may move a pair. A curator who is partway through may then see it twice, or not until they start again.
- Suggestions of one strength go by `sample_id` and then `other_id`. `sample_id` is the earlier sample, or in a sample's own list that sample, and `shared_names` are as it spells and orders them.
- A distinction belongs to its two samples until it's withdrawn, so it outlasts corrections, merges and retirements. Their former fellows are free of it once a group is dissolved or one of them is taken out.
- Any two samples that aren't in one group can be ruled distinct, even if they're retired, of different crops or already kept apart by their fellows' distinction. After a withdrawal they can be ruled distinct again.

### Groups and reasons
- A curator may group samples that weren't suggested, but not samples of different crops. A grouped sample's crop can't be changed.
- A confirmation's refusals come in the order `different_crops`, `too_many`, `ruled_distinct`, `reason_needed`, so no reason overrides a distinction. Each one that's accepted adds a decision to its group's view, even if it changes nothing, and there's no limit to those.
- When groups merge, the oldest keeps its id and the others' ids get 404.
- A trait that only one sample has recorded is no conflict. A list of conflicting traits has each name in lower case, but otherwise as the earliest sample spells it.
- A reason covers just the values that it was written for, so a further sample or a changed value that conflicts takes a new one. So does grouping again after a group is dissolved, or bringing back a sample that was taken out.
- A trait that's recorded with no reason gets `reason_needed` if its group would still have any conflict that has none. So a technician can't end a group's uncovered conflicts one at a time. A curator has to give a reason, or take a sample out while it's corrected.

### Retiring
- A condition's fresh seeds are added up over all sites. Conditions are never copied to other packets, so a sample with a condition of its own stays in the collection.
- A retirement's refusals come in the order `is_primary`, `reason_needed`, `too_few_sites`, `loses_restriction`. A retired sample's traits count toward `reason_needed` too, until a curator gives a reason or the conflict is ended.
- A plan tries the weakest sample first, by the order of health, and the earlier of two whose seed is tied. While a reason is needed, it keeps each sample but the primary because of `reason_needed`.
- A retired sample's packets are frozen and it takes no new one, but it can still be given traits and trials.

### Taking a sample out
- A sample that's taken out of its group, which may be the primary, keeps its own records and serves its own open requests again. The others keep the group's id, its decisions and the cover of its reasons.
- Of the four cases in README.md where a past retirement keeps a sample in its group, those about sites get `too_few_sites`, and those about conditions `loses_restriction`. For a site's or a condition's last seed, every packet that isn't empty counts, whatever its test, unless its sample is retired.
- The refusals come in the order 404, `retired`, `too_few_sites`, `loses_restriction`, whichever of their rules is the cause.

### Requests
- A request shows the primary while it's open, even if only another sample could fill it. Once filled, it shows the sample, origin and conditions of the packet that was sent. A canceled one shows the sample that was asked for.
- A shipment's refusals come in the order `not_open`, `retired`, `wrong_sample`, `not_viable`, `too_few_seeds`. So a retired sample's packet gets `retired`, even from outside the group.
- A breeder may see requests' ids, which are numbered in one sequence, and packets' counts, which fall when a request is filled. So they can tell that others are asking for seed, but not who.

### Sizes
- A group has at most 50 samples. A sample has at most 20 names, 20 donor numbers, 50 traits, 100 packets and 200 trials, and a packet 10 conditions and a billion seeds. An account has at most 1,000 open requests, and any number of closed ones.
- An origin or a condition has at most 300 bytes, a reason or a trial's result 1,000 bytes, and any other text 100 characters.
