# Reviews

## 2027-01-08, at 3086fa1

Four bugs, all outside what's proved. Each was seen in the built program, on a pseudo-terminal.

Unless it says otherwise, a case starts afresh with `--hub FRA --at "2027-01-07 12:00"`. FRA, OSL
and TOS use Europe/Berlin, with handling times of 45, 30 and 20 minutes. bags.csv has `T1,A,Ann,TOS`
and `T2,B,Bob,TOS`. "Book both" is `1` twice, which puts Ann on SK2 SK3 and Bob on SK1 SK3.

    flight,from,to,departs,arrives,spare
    SK1,FRA,OSL,2027-01-07 14:00,2027-01-07 16:00,1
    SK2,FRA,OSL,2027-01-07 19:00,2027-01-07 21:00,1
    SK3,OSL,TOS,2027-01-07 21:30,2027-01-07 23:00,2
    SK4,FRA,TOS,2027-01-08 08:00,2027-01-08 11:30,6

### Bugs, worst first

**1. After starting over, a screen that was left open wipes out the new screen's picks.**
- Input: start screen A, and leave it open. Delete `rerouted/`, which is how README.md says to start
  over. Start screen B on the same folder, and book both. Press `d` on A, and quit both.
- Right: B refuses to start, or A refuses to save over B's work. NOTES.md says that the program won't
  start on a folder that's open on another screen, and rule 7 that picks survive a restart.
- Seen: B starts, and confirms both picks. A's `d` then replaces the plan with one that has no picks,
  and all three lists say "No bags to load." B still shows no bags waiting. Neither screen warns, and
  both exit with 0. Two real runs, without `--at`, lose the picks too.
- It needs no key after B's pick if A is showing NOT SAVED. Press `1` on A, delete `rerouted/`, press
  `1` on A again, start B, and press `2` there. B says "Booked 1 bag for Ann on SK4.", and within
  three seconds the saved plan has her on SK2 SK3.

**2. Correcting a tag in one part of a split undoes the other part's pick, and the split.**
- Input: bags.csv has `T1,A,Ann,TOS` and `T3,A,Ann,TOS`. Press `s`, Enter and `1`, so that T1 is on
  SK2 SK3 and T3 waits. Quit, change the tag T3 to T4, start at 12:10, and accept.
- Right: T1 stays on SK2 SK3, and T4 waits. NOTES.md says of an added bag that "if she was split ...
  her picks stand". They do stand if T4 is added and T3 is left in.
- Seen: T1 is off both flights, and waits in one group with T4, whose earliest offer is the next day's
  SK4. The report says that T3 has left, and "Ann has more bags now, and they all wait in the queue
  together." It names neither T1 nor its flights. The same happens if T3 was booked too.

**3. A name that's written with and without a space makes two passengers.**
- Input: bags.csv has `T1,A,Jan de Vries,TOS` and `T2,A,Jan DeVries,TOS`. Press `1` twice.
- Right: one passenger with two bags, which stay together. NOTES.md says that a passenger is a booking
  and a name "in any case or spacing". If that only means how wide a gap is, it should say so.
- Seen: two entries in the queue. T1 goes on SK2 SK3 and T2 on SK1 SK3, though nobody chose a split.
  `山田 太郎` and `山田太郎` are two passengers as well.

**4. The start-up report gives a false reason for bags that wait along the way.**
- Input: book both. Start at 19:30, cancel SK3 and quit, so that Ann waits at OSL off SK2. Change
  SK2's spare to 0, and start at 19:40.
- Right: the reason is that there isn't room. That's what tells her which edit to put right before
  she accepts the loss of a closed flight's pick.
- Seen: "Ann is off SK2. It no longer ends at their destination." SK2 never did, and neither its
  route nor her destination has changed.

### For the owner to decide
The first five follow NOTES.md, but could hurt.

- **Should `r` put bags back on a flight that has closed?** Book both, start at 17:00, cancel SK1 by
  mistake, and press `r` at once. SK1 landed at 16:00 with Bob's bag, but it comes back empty. He
  loses SK3, and is shown waiting at FRA with SK4 on offer, though his bag is at OSL.
  A closed SK3, at 21:10, comes back empty too. Entering space for 0 on SK1, and then 1, also leaves
  him at FRA.
- **Should `r` name the bags that it couldn't put back?** Book both, and cancel SK3 and then SK2.
  Reinstate SK3 and then SK2. Ann's whole route is open and free, but she still waits, and neither
  notice mentions her. The ticket's complaint was that "nothing tells me who they were".
- **Should finished work be removable from the files?** Book Ann, and the next morning remove both
  her row and the flights that have flown. It won't start: "plan.json has bags on
  2027-01-07-FRA-SK2, which isn't in flights.csv", although that bag has left bags.csv as well.
- **Should a cancellation follow a row to another date?** Cancel SK4, and move its row to the next
  day. The start asks nothing, and SK4 is offered and can be booked.
- **Should punctuation count in a name?** `O'Neil` and `O’Neil` on one booking are two passengers,
  and so are `Ann-Lee` and `Ann Lee`. Their bags can go apart with no warning.
- **Should links out of the folder work?** If flights.csv is a link to a shared file elsewhere, the
  program won't start. If `rerouted/lists` is one, it shows NOT SAVED. Both say "access is denied",
  and README.md doesn't mention it.

### Tried, with nothing found
- About 7,900 random picks, deferrals, splits, joins, take-backs, cancellations, reinstatements and
  updates, over 60 small networks with five later restarts each. After each run, a separate script
  checked connections, space, cancellations, tags and the lists. No restart asked or changed anything.
- A connection of exactly the handling time and one a minute short, across midnight, three zones and
  a clock change. An offer that closes as it's picked. The edges of a delay, and wrong entries.
- Files with a BOM, CRLF, semicolons, Latin-1, stray quotes, repeated or empty columns, doubled
  content and huge numbers. A bags.csv and a plan.json that are cut short. Each was read as CSV should
  be, or refused with a reason.
- A second screen, also through a link to the folder. Keys pressed under the start-up report, Tab and
  `/` while finding, a 40 by 10 terminal, and 30 bags for one long name.
- 5,000 bags over 10,000 flights. 500 picks took 4 s in all. A start, and a preview, update,
  cancellation or reinstatement of a flight with 500 passengers, each took under half a second.
