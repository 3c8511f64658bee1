# Notes

## Rules that must always hold
1. Every household that a notice addresses is listed once: as sent directly, visited, assigned to one volunteer or uncovered. A miss never makes a household count as reached, or drops it from a listing.
2. Nobody is assigned a route over a closed path, or left with an old one because other paths keep changing. A path is closed from when the broker takes up a `CLOSE`, whatever the disk does, until a later `OPEN` is saved. Only a restart can lose a closure, and never one that got `OK`.
3. Nobody is assigned more doors than they offered, misses included, so a report that brings any new notice or counts any miss uses a door.
4. A departed volunteer's unvisited doors are reconsidered immediately, and no door where a notice is due is uncovered while a volunteer who can reach it has room.
5. A connected household gets its copy immediately, and a household whose phone is dead doesn't stay listed as sent.
6. Only the committee publishes, closes paths or wipes misses, and nobody can answer in another's name.
7. A notice, a visit, a miss, a retry or a closed path that the broker has confirmed isn't lost when the power fails.
8. No map that the server accepts has one neighborhood under two spellings that differ only by case or by an accent's encoding.
9. Nobody is sent to a door where no notice is due. A notice is due at a household that lacks it, unless it's resting there or has two misses or more.
10. Nobody is assigned a tried door while an untried one that they can reach is uncovered. A door is untried if it lacks a notice that has no miss. This comes before `GOING`, so a tried door that someone is going to gives way, unless someone else has room for the untried one.
11. Distance alone never takes a door that, by all that its volunteer has been sent, they're still going to.
12. A `PUBLISH` gets `OK` only if its notice is the newest live one in each neighborhood that it names.

## Other rules that a user would notice

### Handing out doors
- A door is a household, however many notices it lacks. Two households at one place are two doors.
- Doors that volunteers are going to are handed out first, then untried doors, and then the other due ones. Of each kind, the shortest walks go first, each measured from where the volunteer is, and no walk is too long. Ties go by the volunteer's name, and then by the order of the map.
- A volunteer counts as 100 meters nearer to a door that they already have. Beyond that, a door that they aren't going to can move to someone nearer, or give way to a nearer door or an untried one.
- A `GOING` is judged by the volunteer's list as it stands after every earlier change. A door that two volunteers are going to stays with whoever has it, or else goes to the first by name, and the other is sent a list without it. Where rule 10 takes doors that volunteers are going to, it takes one for each untried door that would be uncovered, from whoever is nearest to that.

### Phones and reports
- A phone that was connected when a notice went out is listed as `sent … unconfirmed` until it confirms or drops, and a miss there meanwhile counts, and shows if it drops. A phone that connects later keeps its volunteer until it confirms. No phone has to confirm a notice that it has confirmed before, or that a volunteer has reported bringing.
- A household's first receipt for a notice stands. A receipt for an ended notice is accepted and ignored.
- Any volunteer may report a visit or a miss at any addressed household, on their list or not, since they may have lost their signal on the way. So someone who knocks unasked can count a third miss, or more.
- A report uses a door and moves its volunteer unless it's a repeat, even if the household had the notice by then, or the notice has ended. A `VISITED` is a repeat if it adds no receipt, and names no later notice than the same volunteer has reported taking to that household, which a `MISSED` doesn't count as. A `MISSED` is a repeat if it counts no miss, and names only what the same volunteer reported missing there less than a rest's length ago, even in a repeat. Both outlast a restart, a `RETRY` and the notice's end.
- A visit or a miss counts once it's saved. A list that was being planned just then may still have the door, and the next one follows at once.
- A rest is timed from when the broker took up the report, and lists change within a second of its end, even if the disk is full, except on the long road that README.md warns of. While the server runs, a rest takes its true length, whatever is done to the clock, so a clock that's set forward shortens it only while the server is down. After a restart with another `--rest`, earlier misses rest for the new length.
- `RETRY` gives back no door. A notice's misses also go when it ends.

### Connections and closures
- A volunteer or a member of the committee may have the name of a household that has no token. Their connection doesn't count as its phone.
- A report that a replaced connection had already begun is still saved, and leaves the newer connection's offer as it is.
- Silence is noticed only between requests.
- A closure stays if its sender hangs up or is replaced, saved or not. Overlapping requests to close or open one path are saved in the order that the broker took them up.

### Maps
- Case goes by Unicode's default rules when neighborhoods are checked. So `ß` matches `SS`, and Turkish `ı` doesn't match `I`.
- A household that's added to the map is addressed by its neighborhood's live notices. One that's renamed needs them again.
