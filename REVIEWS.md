# Reviews

## 2027-01-07, at 6c815a2

One bug was found. Everything below was seen on the built server.

### Bug: a `GOING` can end though the door never left any list that the volunteer was sent

A nearer volunteer then takes the door, and two people walk to one house. It takes two changes by other people, of which the second undoes the first, either close together or while the volunteer's own report is being saved.

**Input.** Use the demo map, with `--rest 1`, on a slow disk. Here each sync was delayed by 0.3 s, with `strace -f -e inject=fsync,fdatasync:delay_exit=300000`.

1. Kapitan sends `PUBLISH riverside Go`, and cora `MISSED peña 1`. Wait for the rest to end.
2. Ben sends `OFFER 1 landing`, and has cruz. Ana sends `OFFER 2 school`, and has bautista and peña. Her `GOING peña` gets `OK`.
3. Ana sends `VISITED bautista 1`. While that's being saved, ben signs in again, and 0.1 s later sends `OFFER 1 landing`.
4. Ana gets `OK`, `DOORS 1` and `DOOR peña 1 fishpond 250 river-walk`, and nothing else. Every list that she has been sent since her offer has peña.
5. Cora sends `OFFER 1 fishpond`.

**The right answer** is `assigned peña ana missed 1`, which is what `STATUS 1` gives if ben doesn't sign in again. The ticket says that a `GOING` is over "once the door leaves their list", and rule 11 that distance alone never takes it. Had ana been sent a list without peña, she'd have known to send `GOING` again. She can't tell this day from one on which she keeps the door.

**The program** gave `assigned peña cora missed 1`, in 3 runs of 3.

**It needs no slow disk and no tried door.** Add to the demo map a separate road of 500 places, 50 m apart, with 1,000 households in `upland`, and have 40 volunteers each offer 5 doors at one end of it.

1. Kapitan sends `PUBLISH riverside Go`, `PUBLISH upland Go` and `CLOSE steel-bridge`.
2. Ana sends `OFFER 2 school` and `GOING cruz`.
3. Kapitan sends `CLOSE bamboo-bridge`, and `OPEN bamboo-bridge` as soon as that gets `OK`. In 9 runs of 10, neither ana nor kapitan got a line of news.
4. Ben sends `OFFER 2 landing`. In all 9, he took cruz, and ana was left with peña. Without step 3, she kept cruz in 10 runs of 10.

With 4,990 such households and 190 volunteers, it still happened with 0.1 s between the `CLOSE` and the `OPEN`.

### For the owner to decide

These aren't bugs, since README.md or NOTES.md allows each, but they could hurt someone. Cases use the demo map, after `PUBLISH riverside Go`.

- **Should a `CLOSE` that has arrived count if its sender hangs up before it's taken up?** Kapitan sent `CLOSE steel-bridge`, `CLOSE river-walk` and `CLOSE bamboo-bridge` in one write, and closed the socket. In 20 runs of 20, the last was dropped, and ana's route still crossed bamboo-bridge. None got `OK`, but "a closure stays if its sender hangs up" could be read as covering them. All three count if he closes only his sending side.
- **Should a wrong `VISITED` be undoable?** Ben, with no offer, sent `VISITED ramos 1`, for the islet that no path reaches. Ramos stayed `visited` through a `MISSED`, a `RETRY` and the same `PUBLISH` again. So a slip of the thumb takes a household off every list, until the notice is published afresh for everyone.
- **Should `GOING` outlast a lost signal?** Ana was going to cruz, with ben at the landing. She signed in again and offered, and her `GOING cruz` got `ERR not_yours`, since ben had it by then. So sending it again, as README.md advises, fails in just the case that it's for.
- **Should `GOING` come before rule 10?** This is the open question in NOTES.md. Ana, with one door, was going to cruz, who had been missed once. `PUBLISH poblacion Stay` sent her to reyes, and left cruz uncovered.
- **Should one knock be able to count as two misses?** Ana resent `MISSED cruz 1` on a new connection after its rest, as a client with a lost reply would. Cruz became `uncovered cruz missed 2`, and went on no list, though she had room.

Four gaps that the owner has already settled are as described: a late report moves its volunteer, a restart loses a closure that got `ERR down`, a volunteer hears of a closure only after her own slow save, and a notice to `santo-niño` passes `santo-nino` by.

### What else was tried, and was right

- 400 random days (33,000 steps) on random maps, against a model written for this review. They had ties, offers, `GOING`, visits, misses, rests, retries, closures, phones, second sign-ins and kills. Each step waited for its lists.
- Four clients at once, sending 5,400 requests in bursts that were split mid-line. Each request got its reply.
- Strangers, wrong tokens, a line that's cut off or too long, 4,001 notices in one report, emoji and accents, and files with a BOM or CRLF.
- The 60 and 90 second timeouts, in real time, and a rest that spans a kill.
- A disk that refuses writes and then recovers, and a second server on the same data.
- A data file that's emptied, removed or cut short. The server exits with 4, except that after a kill it takes a cut for a torn write, logs that, and starts with what's left.
- test/largest.py, and one long road at the limits with the longest names, where each of five changes took under half a second.

A real power failure and setting the machine's clock weren't tried.

## 2027-01-07, at e31d2c0

A second review of the same code, which looked where the first didn't. One more bug was found. Everything below was seen on the built server.

### Bug: on a large map, a run of `CLOSE`s stops all news to volunteers and the committee

A volunteer keeps her route over a bridge whose `CLOSE` has had its `OK`, while other paths are being closed. It takes a map near the limits, and closures that come a few hundredths of a second apart, as when a client sends a list of flooded paths.

**Input.** Add to the demo map a separate road of 1,900 places, `p0` to `p1899`, joined by paths `r0` to `r1898` of 50 m. Spread 4,900 households of `upland` along it. The disk is a normal one.

1. Kapitan sends `PUBLISH riverside Go` and `PUBLISH upland Go`, and 190 volunteers each send `OFFER 10 p0`.
2. Ana sends `OFFER 2 school`, and has cruz and bautista, over bamboo-bridge.
3. Kapitan sends `CLOSE bamboo-bridge`, and gets `OK` at once.
4. He closes 200 more paths, `r1898` down to `r1699`, each 0.05 s after the last one's `OK`. That takes 10.3 s.

**The right answer** is that ana gets `CLOSED bamboo-bridge` and a new list within about a second of step 3. Without step 4, she has them in 0.1 s. SPEC.md says that nobody is assigned a route over a closed path, and README.md that lists settle within a second and a half of a change, even at the limits. NOTES.md lets a closure wait for its connection's own request and for the store's upkeep, but ana had sent nothing, and the upkeep hadn't begun.

**The program** told her after 10.5 s in four runs of five, and after 7.7 s in the other.

Everything else that's read from the lists waited too. In another run, with a notice to `poblacion` and more volunteers, each of these happened in the first two seconds, and showed only after 10.4 s:

- Cora hung up, and her door went to ben, who had room. SPEC.md says "immediately".
- Another member of the committee got `OK` for a `PUBLISH` at once, but its `NOTICE` had yet to reach ana or ben.
- That member's `STATUS` and a volunteer's `VISITED` waited for their replies.

A rest that ended in the third second showed just as late, though NOTES.md allows about a second.

**A slow disk does it with no pause from the client.** With each sync delayed by 0.05 s, and each `CLOSE` sent on the last one's `OK`, ana waited 10.5 s in 3 runs of 3. With 1,000 closures, she waited 6, 16 and 33 s. A grid of 49 by 40 places did the same as the road.

It didn't happen with 1,000 households and 40 volunteers, or with 0.5 s between closures. On a normal disk with no pause, all 200 were over in 0.05 s.

### For the owner to decide

README.md or NOTES.md allows each of these, but they could hurt someone. The first three use the demo map.

- **Should going back to an earlier notice's words send them again?** Kapitan published `Go to the school`, then `Stay home`, and then `Go to the school` again, all to `riverside`. The third got `OK 1` and sent nothing, so the last that cruz heard was `Stay home`. The reply has the same form as for a notice that went out.
- **Should an empty line end a connection?** Ana, going to cruz, sent one, as a stray Enter in `nc` does. She got `ERR unknown`, and lost her connection, her offer and her `GOING`.
- **Should a rest that has ended be able to begin again?** With `--rest 20`, cruz's rest had been over for 2 s when the server was killed. It came back with its date an hour behind, and cruz was on no list for another 20 s. By default that's 30 minutes, on a machine that loses its date with its power.
- **Should `UNCOVERED` repeat every name at each change?** With 1,000 households, three notices and two phones confirming each second, a member of the committee who read 15 KB a second fell about 20 s behind. His `CLOSE`s got their `OK` that late, and took up to 4 s to reach a volunteer.

### What else was tried, and was right

- The date, shifted for the server's process alone: a year each way while it ran, with and without a kill afterwards, to 1970 and 400 years on and back again, and each way while it was down. Rests were as NOTES.md says.
- Syncs that fail with an I/O error or a full disk, and writes or syncs that fail through the store's upkeep. Closures took effect, saving resumed by itself, and a restart had all that got `OK`. The server starts on a disk that refuses writes, but exits with 1 if syncs fail too.
- A data folder that's removed or swapped for a copy while in use, after which saves get `ERR down`, and one that's reached through a link.
- Data from the release before `MISSED`, after a kill and after a clean stop. It opens, and that release then refuses it and leaves it whole.
- Sixty volunteers at once for 75 s, offering, going, visiting and signing in again, while a notice came and went. None of 15,000 `GOING`s lost its door, and a kill afterwards lost no visit.
- A batch of 2,000 reports that took 86 s to save, 32 `GOT`s that took 105 s, and a server that was paused across a phone's and a volunteer's deadlines. Nobody who had sent in time was dropped.
- 600 publishes and ends, with 15 restarts. Notices stayed in order, and a repeat with its neighborhoods in another order was still a repeat.
- A map that's reordered between runs, with households moved to other neighborhoods. Empty maps, a path from a place to itself, parallel paths, names such as `OK` and `BYE`, and one token given to two people, which is refused.

A real power failure still wasn't tried.
