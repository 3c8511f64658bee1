# Notes

## Open questions about the spec
- **Should a closure get past a connection's own slow request?** A connection does one thing at a time. So a `CLOSE` that's sent behind a request that is still being saved isn't taken up until that one is answered, and a volunteer whose report is being saved hears of a closure only after its reply. README.md tells the committee to sign in again rather than wait. The alternative is to read ahead, and to send news during a request.
- **May the store's own upkeep hold up a closure?** The store rewrites its files a minute after the start, and then at least every eight hours if anything was saved. The whole server waits for those syncs, which came to 16 seconds on a disk where each took two. It would also wait on a disk that hangs outright. No request is taken up and no route is sent meanwhile. The alternative is to keep the store in another process.

## Rules that must always hold
1. Every household that a notice addresses is listed once: as sent directly, visited, assigned to one volunteer or uncovered.
2. Nobody is assigned a route over a closed path. A path is closed from when the broker takes up a `CLOSE`, whatever the disk does, until a later `OPEN` is saved. Only a restart can lose a closure, and never one that got `OK`.
3. Nobody is assigned more doors than they offered, so a report that brings any new notice uses a door.
4. A departed volunteer's unvisited doors are reconsidered immediately, and no household is uncovered while a volunteer who can reach it has room.
5. A connected household gets its copy immediately, and a household whose phone is dead doesn't stay listed as sent.
6. Only the committee publishes or closes paths, and nobody can answer in another's name.
7. A notice, a visit or a closed path that the broker has confirmed isn't lost when the power fails.
8. No map that the server accepts has one neighborhood under two spellings that differ only by case or by an accent's encoding.

## Other rules that a user would notice
- A phone has 60 seconds to confirm each notice, since one that has gone flat can look connected for minutes. Its household goes to a volunteer if it doesn't.
- A phone that was connected when a notice went out is listed as `sent … unconfirmed` until it confirms or drops. One that connects later keeps its volunteer until it confirms.
- A phone needn't confirm a notice that it has confirmed before, or that a volunteer has reported bringing.
- A door is a household, however many notices it lacks. Two households at one place are two doors.
- There's no limit on distance. A long walk is preferred to an uncovered household.
- The shortest walks are handed out first, each measured from where the volunteer is. Ties go by the volunteer's name, and then by the order of the map.
- A volunteer counts as 100 meters nearer to a door that they already have. Beyond that, a door can move to someone nearer, or give way to a nearer door.
- A door that nobody answers stays assigned, for now, until its volunteer reports a visit or leaves.
- A visit uses up a door. Someone who offers three is asked to knock on three in all, until they offer again.
- Any volunteer may report a visit to any addressed household, on their list or not, since they may have lost their signal on the way. The listing names them.
- A household's first receipt for a notice stands. A receipt for an ended notice is accepted and ignored.
- A report uses one door of the offer and moves the volunteer there, even if the household had the notice by then, or the notice has ended. A repeat does neither. That's a report which adds no receipt, and names no later notice than the same volunteer has reported for that household.
- A late report moves its volunteer, since a report carries no time. So clients have to report before they offer.
- The broker knows where a volunteer is only from `OFFER` and `VISITED`. If they report a door that no open path joins to that place, their offer is withdrawn, since they could be on either side. That holds even if the report can't be saved, and each report that's accepted gets `OK offer_again` until they do.
- Publishing the words and neighborhoods of a live notice again returns its number, and sends nothing.
- A volunteer or a member of the committee may have the name of a household that has no token. Their connection doesn't count as its phone.
- A newer connection under the same name replaces the older one. A report that the older one had already begun is still saved, and leaves the newer one's offer as it is.
- Someone who hangs up has left at once, even if a request of theirs is still being saved. Silence is noticed only between requests.
- After a request other than `PING` or `STATUS`, a volunteer's or the committee's news waits for lists that allow for it. So sending such requests without a pause delays one's own news.
- While the disk is full, nothing can be published, confirmed or reported. Offers, departures and closures still take effect.
- A closure stays if its sender hangs up or is replaced, saved or not.
- Overlapping requests to close or open one path are saved in the order that the broker took them up. An `OPEN` that a `CLOSE` has overtaken still gets `OK`, and opens nothing.
- Case goes by Unicode's default rules when neighborhoods are checked. So `ß` matches `SS`, and Turkish `ı` doesn't match `I`.
- The server won't start if the map lacks a closed path, a live notice's neighborhood or a household that has a token. Open the path or end the notice before you rename it.
- A household that's added to the map is addressed by its neighborhood's live notices. One that's renamed needs them again.
