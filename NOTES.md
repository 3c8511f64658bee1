# Notes

## Open questions about the spec
- **Who keeps a door that two volunteers are going to?** It can pass to a second volunteer, who sends `GOING`, before the first has been sent a list without it. Here it stays with whoever has it, and the other is sent such a list. If neither has it, it goes to the first by name. The alternative is to give it back to the earlier `GOING`.

## Rules that must always hold
1. Every household that a notice addresses is listed once: as sent directly, visited, assigned to one volunteer or uncovered. A miss never makes a household count as reached, or drops it from a listing.
2. Nobody is assigned a route over a closed path, or left with an old one because other paths keep changing. A path is closed from when the broker takes up a `CLOSE`, whatever the disk does, until a later `OPEN` is saved. Only a restart can lose a closure, and never one that got `OK`.
3. Nobody is assigned more doors than they offered, misses included, so a report that brings any new notice or counts any miss uses a door.
4. A departed volunteer's unvisited doors are reconsidered immediately, and no door where a notice is due is uncovered while a volunteer who can reach it has room.
5. A connected household gets its copy immediately, and a household whose phone is dead doesn't stay listed as sent.
6. Only the committee publishes, closes paths or wipes misses, and nobody can answer in another's name.
7. A notice, a visit, a miss, a retry or a closed path that the broker has confirmed isn't lost when the power fails.
8. No map that the server accepts has one neighborhood under two spellings that differ only by case or by an accent's encoding.
9. Nobody is sent to a door where no notice is due. A notice is due at a household that lacks it, unless it's resting there or has two misses or more.
10. Nobody is assigned a tried door while an untried one that they can reach is uncovered. A door is untried if it lacks a notice that has no miss. This comes before `GOING`, so a tried door that someone is going to gives way, unless someone else has room for the untried one.
11. Distance alone never takes a door that, by all that its volunteer has been sent, they're still going to.
12. A `PUBLISH` gets `OK` only if its notice is the newest live one in each neighborhood that it names.

## Other rules that a user would notice
- A phone has 60 seconds to confirm each notice, since one that has gone flat can look connected for minutes. Its household goes to a volunteer if it doesn't.
- A phone that was connected when a notice went out is listed as `sent … unconfirmed` until it confirms or drops. One that connects later keeps its volunteer until it confirms.
- A phone needn't confirm a notice that it has confirmed before, or that a volunteer has reported bringing.
- A door is a household, however many notices it lacks. Two households at one place are two doors.
- There's no limit on distance. A long walk is preferred to an uncovered household.
- Doors that volunteers are going to stay with them. Of the rest, untried doors are handed out first, and then the other due doors, in the room that's left. Of each kind, the shortest walks are handed out first, each measured from where the volunteer is. Ties go by the volunteer's name, and then by the order of the map.
- A volunteer counts as 100 meters nearer to a door that they already have. Beyond that, a door that they aren't going to can move to someone nearer, or give way to a nearer door, and a tried one gives way to any untried one.
- `GOING` names one door on the volunteer's list, as it stands after every earlier change, and replaces any that they named before. A refusal replaces nothing. It uses no door, doesn't move them and isn't saved.
- A `GOING` lasts through new offers and reports, until its volunteer is sent a list without the door, or their offer is withdrawn or their connection ends. If the door comes back after that, it's an ordinary one. It leaves the list when no notice is due there, no open path leads to it, their offer is used up, or rule 10 calls for it. That list is sent even if it's the same as their last.
- Where rule 10 takes doors that volunteers are going to, it takes one for each untried door that would be uncovered, from whoever is nearest to that.
- A door that stays on the list after a visit or a miss, for another notice, is still the one that they're going to. So is one that other people's changes take off and put back before they're sent a list without it, even if it was on someone else's list meanwhile.
- While a volunteer is going to a door, the reply to their `OFFER`, `VISITED` or `MISSED` waits for lists that allow for it.
- `MISSED` counts one miss for each live notice named that the household has no receipt for, unless it's resting there. That notice then rests there for 30 minutes, or `--rest` seconds, from when the broker took up the report.
- When a rest ends, lists change within a second, even if the disk is full. On the largest map that is one long road, it can take over a second.
- While the server runs, a rest takes its true length, whatever is done to the clock. It runs on while the server is down, and a clock that's set forward shortens it only then. No more than a whole rest remains if the clock is set back. After a restart with another `--rest`, earlier misses rest for the new length.
- A miss counts once it's saved. As with a visit, a list that was being planned just then may still have the door, and the next one follows at once.
- A miss counts even while the household is listed as `sent … unconfirmed`, and shows if its phone drops.
- A volunteer who knocks unasked can count a third miss, or more.
- `RETRY` wipes a household's misses and rests, and gives back no door. A notice's misses also go when it ends.
- A visit or a miss uses up a door. Someone who offers three is asked to knock on three in all, until they offer again.
- Any volunteer may report a visit or a miss at any addressed household, on their list or not, since they may have lost their signal on the way. The listing names them.
- A household's first receipt for a notice stands. A receipt for an ended notice is accepted and ignored.
- A report uses one door of the offer and moves the volunteer there, even if the household had the notice by then, or the notice has ended. A repeat does neither.
- A `VISITED` is a repeat if it adds no receipt, and names no later notice than the same volunteer has reported taking to that household. A `MISSED` never makes it one.
- A `MISSED` is a repeat if it counts no miss, and names only what the same volunteer reported missing there less than a rest's length ago. That outlasts a restart, a `RETRY` and the notice's end. A repeat counts as having reported again, so resending one steadily where it counts no miss uses only one door, however long that goes on.
- A late report moves its volunteer, since a report carries no time. So clients have to report before they offer.
- The broker knows where a volunteer is only from `OFFER`, `VISITED` and `MISSED`. If they report a door that no open path joins to that place, their offer is withdrawn, since they could be on either side. That holds even if the report can't be saved, and each report that's accepted gets `OK offer_again` until they do.
- A volunteer or a member of the committee may have the name of a household that has no token. Their connection doesn't count as its phone.
- A newer connection under the same name replaces the older one. A report that the older one had already begun is still saved, and leaves the newer one's offer as it is.
- Someone who hangs up has left at once, even if requests of theirs are still being carried out. Silence is noticed only between requests.
- A client that's dropped for not reading its replies counts as having hung up, so the requests that have arrived from it are still carried out.
- After a request other than `PING` or `STATUS`, a volunteer's or the committee's news waits for lists that allow for it. So sending such requests without a pause delays one's own news.
- While the disk is full, nothing can be published, confirmed, reported or retried. Offers, `GOING`, departures and closures still take effect.
- A closure may wait for its connection's own request. A `CLOSE` that's sent behind a request that is still being saved isn't taken up until that one is answered, and a volunteer whose report is being saved hears of a closure only after its reply. So it is with the end of a rest.
- A closure may wait for the store's upkeep, as may everything else. The store rewrites its files a minute after the start, and then at least every eight hours if anything was saved. The whole server waits for those syncs, which came to 16 seconds on a disk where each took two.
- Other people's changes to paths, however many and however fast, hold back no news or reply for more than about twice the time that lists take to settle.
- A closure stays if its sender hangs up or is replaced, saved or not.
- Overlapping requests to close or open one path are saved in the order that the broker took them up. An `OPEN` that a `CLOSE` has overtaken still gets `OK`, and opens nothing.
- Case goes by Unicode's default rules when neighborhoods are checked. So `ß` matches `SS`, and Turkish `ı` doesn't match `I`.
- The server won't start if the map lacks a closed path, a live notice's neighborhood or a household that has a token. Open the path or end the notice before you rename it.
- A household that's added to the map is addressed by its neighborhood's live notices. One that's renamed needs them again.
