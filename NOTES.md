# Notes

## Open questions about the spec
- **When is a notice "sent directly"?** A phone that has gone flat can look connected for minutes. So a phone has to confirm each notice, and its household goes to a volunteer if it doesn't.
- **Does a visit free a place on a volunteer's list?** We say no. Someone who offers three doors is asked to knock on three in all, until they offer again.
- **How far is "nearby"?** The spec gives no distance, so there's no limit. Shorter walks are handed out first, and a long walk is preferred to an uncovered household.
- **What if nobody answers the door?** The spec has no listing for that, so the door stays assigned until its volunteer reports a visit or leaves.

## Rules that must always hold
1. Every household that a notice addresses is listed once: as sent directly, visited, assigned to one volunteer or uncovered.
2. Nobody is assigned a route over a closed path.
3. Nobody is assigned more doors than they offered.
4. A departed volunteer's unvisited doors are reconsidered immediately, and no household is uncovered while a volunteer who can reach it has room.
5. A connected household gets its copy immediately, and a household whose phone is dead doesn't stay listed as sent.
6. Only the committee publishes or closes paths, and nobody can answer in another's name.
7. A notice, a visit or a closed path that the broker has confirmed isn't lost when the power fails.
