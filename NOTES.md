# Notes

## Open questions
SPEC.md leaves these open. Each has the answer that the service goes by for now.

- **What is viable seed?** A packet that isn't empty, and whose latest germination test gave at least 85%. An untested packet isn't viable. To count as a backup, its test also has to be at most ten years (3,653 days) old. The figures are the same for every crop, and a backup has no least number of seeds, so a site's 5,000 can be retired while one seed stays there.
- **When would retiring lose a restriction?** When one of the sample's packets has a sharing condition that no backup packet left in the group has. That retirement is refused. Conditions are never copied to other packets, so a sample with a condition of its own stays in the collection.
- **Which sample is healthiest?** The one with the most seeds expected to germinate in its viable packets. A tie goes by that count over all packets, and then to the sample that was recorded first.
- **Should an old test count toward health?** It does. 1,000 seeds that gave 90% in 1975 beat 800 that gave 99% last year, so breeders are sent seed that's too long untested to be a backup, and the fresh seed can't be shipped until the old is retested. The alternative is to rank recently tested seed first, and the primary would then change as days pass.
- **What if the primary can't fill a request?** It stays open. A request for 100 seeds of a sample with a packet of 150 can't be filled once it's redirected to one with three packets of 60. The alternative is to ship from several packets, or from another of the group's samples.
- **Should a breeder agree to a redirect?** They aren't asked. The primary's packets may have other conditions than those of the sample that they asked for, and a filled request shows the ones that came with its seed.
- **May a breeder know that others are asking for seed?** They can tell two things. Requests are numbered in one sequence, so a new one's id shows how many there have been. And a packet's count, which everyone sees, falls when a request is filled from it. Neither shows who asked. The alternative is random ids, and no counts for breeders.
- **Should traits come from a list?** Their names are free text, so "seed colour" or "seed_color" never conflicts with "seed color". Likewise, a curator can add one place as two sites under different names.
- **Is a vague origin a shared one?** Yes. All the barley from "Ethiopia" or "unknown" is suggested in pairs, which can bury the likely duplicates. The alternative is to leave out an origin that very many samples share.
- **Should a plan retire as many as it can?** It tries the weakest sample first, and the earlier of two that are tied, and keeps one only if that can't go along with the plan's others. So it may retire one weak sample that has two conditions, where keeping it would let two others go.
- **Should history be limited?** It isn't. Each confirmation adds a decision to its group's view, even if it changes nothing, and a breeder may make and cancel any number of requests.

## Rules that must always hold
1. Samples with conflicting recorded traits are never in one group without a curator's written reason.
2. Retiring a duplicate never leaves its group with viable seed at fewer than two sites.
3. Retiring a duplicate never loses a restriction.
4. Every packet keeps its own origin and sharing conditions.
5. Past trials keep their original sample numbers.
6. A group's primary is its healthiest sample that isn't retired, and breeders' open requests go to it.
7. A breeder never sees or cancels another breeder's request.

## Other rules
- Text is compared without regard to case, invisible characters or extra spaces. The name of a trait or a site ignores spaces altogether, so "Height(cm)" is "Height (cm)". In other text a space counts, since 1 1/2 isn't 11/2. Nothing else is taken as the same, so a height of 100 conflicts with one of 101.
- Two samples are suggested if they're of one crop and share a collection site, or a donor's institute and number. Those matches ignore spaces and punctuation. A suggestion stays until its samples are grouped.
- A curator may group samples that weren't suggested, but not samples of different crops. A grouped sample's crop can't be changed.
- When groups merge, the oldest keeps its id and the others' ids get 404.
- A trait that only one sample has recorded is no conflict. A reason covers just the values that it was written for, so a further sample or a changed value that conflicts takes a new one. So does grouping again after a group is dissolved.
- The primary is chosen again whenever the group or its packets change.
- Retirement is final. A retired sample's packets are frozen, but it can still be given traits and trials, and requests for it go to the primary.
- Only retirement is held to the two sites. A shipment, a recount or a poor test may leave a group with fewer.
- A request reserves no seed. It's filled whole, from one viable packet of the sample that serves it. A filled or canceled request is never redirected.
- A germination test can't be in the future, or older than the packet's latest. One on the same day replaces it. A trial can't be in a future year.
- Trials, and a packet's site, origin and conditions, can't be corrected. To move a packet or mend a slip, count it as empty and record a new one. An empty packet's conditions still count against retiring its sample.
- A group has at most 50 samples. A sample has at most 20 names, 20 donor numbers, 50 traits, 100 packets and 200 trials, and a packet 10 conditions and a billion seeds. An account has at most 1,000 open requests.
- An origin or a condition has at most 300 bytes, a reason or a trial's result 1,000 bytes, and any other text 100 characters.
