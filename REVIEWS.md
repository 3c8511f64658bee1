# Reviews

## 2027-01-07, at 6c815a2

One bug was found. Everything below was seen on the built server.

### Bug: a `GOING` can end though the door never left any list that the volunteer was sent

A nearer volunteer then takes the door, and two people walk to one house. It takes two changes by other people, of which the second undoes the first, either close together or while the volunteer's own report is being saved.

**Input.** Use the demo map, with `--rest 1`, on a slow disk. Here each sync was delayed by 0.3 s, with `strace -f -e inject=fsync,fdatasync:delay_exit=300000`.

1. Kapitan sends `PUBLISH riverside Go`, and cora `MISSED peña 1`. Wait for the rest to end.
2. Ben sends `OFFER 1 landing`, and has cruz. Ana sends `OFFER 2 school`, and has bautista and peña. Her `GOING peña` gets `OK`.
3. Ana sends `VISITED bautista 1`. While that's being saved, ben signs in again, and 0.1 s later sends `OFFER 1 landing`.
4. Ana gets `OK`, `DOORS 1` and `DOOR peña 1 fishpond 250 river-walk`, and nothing else. Every list that she has been sent since her offer has peña.
5. Cora sends `OFFER 1 fishpond`.

**The right answer** is `assigned peña ana missed 1`, which is what `STATUS 1` gives if ben doesn't sign in again. The ticket says that a `GOING` is over "once the door leaves their list", and rule 11 that distance alone never takes it. Had ana been sent a list without peña, she'd have known to send `GOING` again. She can't tell this day from one on which she keeps the door.

**The program** gave `assigned peña cora missed 1`, in 3 runs of 3.

**It needs no slow disk and no tried door.** Add to the demo map a separate road of 500 places, 50 m apart, with 1,000 households in `upland`, and have 40 volunteers each offer 5 doors at one end of it.

1. Kapitan sends `PUBLISH riverside Go`, `PUBLISH upland Go` and `CLOSE steel-bridge`.
2. Ana sends `OFFER 2 school` and `GOING cruz`.
3. Kapitan sends `CLOSE bamboo-bridge`, and `OPEN bamboo-bridge` as soon as that gets `OK`. In 9 runs of 10, neither ana nor kapitan got a line of news.
4. Ben sends `OFFER 2 landing`. In all 9, he took cruz, and ana was left with peña. Without step 3, she kept cruz in 10 runs of 10.

With 4,990 such households and 190 volunteers, it still happened with 0.1 s between the `CLOSE` and the `OPEN`.

### For the owner to decide

These aren't bugs, since README.md or NOTES.md allows each, but they could hurt someone. Cases use the demo map, after `PUBLISH riverside Go`.

- **Should a `CLOSE` that has arrived count if its sender hangs up before it's taken up?** Kapitan sent `CLOSE steel-bridge`, `CLOSE river-walk` and `CLOSE bamboo-bridge` in one write, and closed the socket. In 20 runs of 20, the last was dropped, and ana's route still crossed bamboo-bridge. None got `OK`, but "a closure stays if its sender hangs up" could be read as covering them. All three count if he closes only his sending side.
- **Should a wrong `VISITED` be undoable?** Ben, with no offer, sent `VISITED ramos 1`, for the islet that no path reaches. Ramos stayed `visited` through a `MISSED`, a `RETRY` and the same `PUBLISH` again. So a slip of the thumb takes a household off every list, until the notice is published afresh for everyone.
- **Should `GOING` outlast a lost signal?** Ana was going to cruz, with ben at the landing. She signed in again and offered, and her `GOING cruz` got `ERR not_yours`, since ben had it by then. So sending it again, as README.md advises, fails in just the case that it's for.
- **Should `GOING` come before rule 10?** This is the open question in NOTES.md. Ana, with one door, was going to cruz, who had been missed once. `PUBLISH poblacion Stay` sent her to reyes, and left cruz uncovered.
- **Should one knock be able to count as two misses?** Ana resent `MISSED cruz 1` on a new connection after its rest, as a client with a lost reply would. Cruz became `uncovered cruz missed 2`, and went on no list, though she had room.

Four gaps that the owner has already settled are as described: a late report moves its volunteer, a restart loses a closure that got `ERR down`, a volunteer hears of a closure only after her own slow save, and a notice to `santo-niño` passes `santo-nino` by.

### What else was tried, and was right

- 400 random days (33,000 steps) on random maps, against a model written for this review. They had ties, offers, `GOING`, visits, misses, rests, retries, closures, phones, second sign-ins and kills. Each step waited for its lists.
- Four clients at once, sending 5,400 requests in bursts that were split mid-line. Each request got its reply.
- Strangers, wrong tokens, a line that's cut off or too long, 4,001 notices in one report, emoji and accents, and files with a BOM or CRLF.
- The 60 and 90 second timeouts, in real time, and a rest that spans a kill.
- A disk that refuses writes and then recovers, and a second server on the same data.
- A data file that's emptied, removed or cut short. The server exits with 4, except that after a kill it takes a cut for a torn write, logs that, and starts with what's left.
- test/largest.py, and one long road at the limits with the longest names, where each of five changes took under half a second.

A real power failure and setting the machine's clock weren't tried.
