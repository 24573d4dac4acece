# Notes

## Open questions
SPEC.md leaves these open. Each has the answer that the service goes by for now.

- **What is viable seed?** A packet that isn't empty, and whose latest germination test gave at least 85%. An untested packet isn't viable. To count as a backup, its test also has to be at most ten years (3,653 days) old. The figures are the same for every crop, and a backup has no least number of seeds.
- **When would retiring lose a restriction?** When one of the sample's packets has a sharing condition that no backup packet left in the group has. That retirement is refused. Conditions are never copied to other packets, so a sample with a condition of its own stays in the collection.
- **Which sample is healthiest?** The one with the most seeds expected to germinate in its viable packets. A tie goes by that count over all packets, and then to the sample that was recorded first.
- **Should a breeder agree to a redirect?** They aren't asked. The primary's packets may have other conditions than those of the sample that they asked for, and a filled request shows the ones that came with its seed.

## Rules that must always hold
1. Samples with conflicting recorded traits are never in one group without a curator's written reason.
2. Retiring a duplicate never leaves its group with viable seed at fewer than two sites.
3. Retiring a duplicate never loses a restriction.
4. Every packet keeps its own origin and sharing conditions.
5. Past trials keep their original sample numbers.
6. A group's primary is its healthiest sample that isn't retired, and breeders' open requests go to it.
7. A breeder never sees or cancels another breeder's request.
