# Reviews

## 2027-01-08, at 3086fa1

Four bugs, all outside what's proved. Each was seen in the built program, on a pseudo-terminal.

Unless it says otherwise, a case starts afresh with `--hub FRA --at "2027-01-07 12:00"`. FRA, OSL
and TOS use Europe/Berlin, with handling times of 45, 30 and 20 minutes. bags.csv has `T1,A,Ann,TOS`
and `T2,B,Bob,TOS`. "Book both" is `1` twice, which puts Ann on SK2 SK3 and Bob on SK1 SK3.

    flight,from,to,departs,arrives,spare
    SK1,FRA,OSL,2027-01-07 14:00,2027-01-07 16:00,1
    SK2,FRA,OSL,2027-01-07 19:00,2027-01-07 21:00,1
    SK3,OSL,TOS,2027-01-07 21:30,2027-01-07 23:00,2
    SK4,FRA,TOS,2027-01-08 08:00,2027-01-08 11:30,6

### Bugs, worst first

**1. After starting over, a screen that was left open wipes out the new screen's picks.**
- Input: start screen A, and leave it open. Delete `rerouted/`, which is how README.md says to start
  over. Start screen B on the same folder, and book both. Press `d` on A, and quit both.
- Right: B refuses to start, or A refuses to save over B's work. NOTES.md says that the program won't
  start on a folder that's open on another screen, and rule 7 that picks survive a restart.
- Seen: B starts, and confirms both picks. A's `d` then replaces the plan with one that has no picks,
  and all three lists say "No bags to load." B still shows no bags waiting. Neither screen warns, and
  both exit with 0. Two real runs, without `--at`, lose the picks too.
- It needs no key after B's pick if A is showing NOT SAVED. Press `1` on A, delete `rerouted/`, press
  `1` on A again, start B, and press `2` there. B says "Booked 1 bag for Ann on SK4.", and within
  three seconds the saved plan has her on SK2 SK3.

**2. Correcting a tag in one part of a split undoes the other part's pick, and the split.**
- Input: bags.csv has `T1,A,Ann,TOS` and `T3,A,Ann,TOS`. Press `s`, Enter and `1`, so that T1 is on
  SK2 SK3 and T3 waits. Quit, change the tag T3 to T4, start at 12:10, and accept.
- Right: T1 stays on SK2 SK3, and T4 waits. NOTES.md says of an added bag that "if she was split ...
  her picks stand". They do stand if T4 is added and T3 is left in.
- Seen: T1 is off both flights, and waits in one group with T4, whose earliest offer is the next day's
  SK4. The report says that T3 has left, and "Ann has more bags now, and they all wait in the queue
  together." It names neither T1 nor its flights. The same happens if T3 was booked too.

**3. A name that's written with and without a space makes two passengers.**
- Input: bags.csv has `T1,A,Jan de Vries,TOS` and `T2,A,Jan DeVries,TOS`. Press `1` twice.
- Right: one passenger with two bags, which stay together. NOTES.md says that a passenger is a booking
  and a name "in any case or spacing". If that only means how wide a gap is, it should say so.
- Seen: two entries in the queue. T1 goes on SK2 SK3 and T2 on SK1 SK3, though nobody chose a split.
  `山田 太郎` and `山田太郎` are two passengers as well.

**4. The start-up report gives a false reason for bags that wait along the way.**
- Input: book both. Start at 19:30, cancel SK3 and quit, so that Ann waits at OSL off SK2. Change
  SK2's spare to 0, and start at 19:40.
- Right: the reason is that there isn't room. That's what tells her which edit to put right before
  she accepts the loss of a closed flight's pick.
- Seen: "Ann is off SK2. It no longer ends at their destination." SK2 never did, and neither its
  route nor her destination has changed.

### For the owner to decide
The first five follow NOTES.md, but could hurt.

- **Should `r` put bags back on a flight that has closed?** Book both, start at 17:00, cancel SK1 by
  mistake, and press `r` at once. SK1 landed at 16:00 with Bob's bag, but it comes back empty. He
  loses SK3, and is shown waiting at FRA with SK4 on offer, though his bag is at OSL.
  A closed SK3, at 21:10, comes back empty too. Entering space for 0 on SK1, and then 1, also leaves
  him at FRA.
- **Should `r` name the bags that it couldn't put back?** Book both, and cancel SK3 and then SK2.
  Reinstate SK3 and then SK2. Ann's whole route is open and free, but she still waits, and neither
  notice mentions her. The ticket's complaint was that "nothing tells me who they were".
- **Should finished work be removable from the files?** Book Ann, and the next morning remove both
  her row and the flights that have flown. It won't start: "plan.json has bags on
  2027-01-07-FRA-SK2, which isn't in flights.csv", although that bag has left bags.csv as well.
- **Should a cancellation follow a row to another date?** Cancel SK4, and move its row to the next
  day. The start asks nothing, and SK4 is offered and can be booked.
- **Should punctuation count in a name?** `O'Neil` and `O’Neil` on one booking are two passengers,
  and so are `Ann-Lee` and `Ann Lee`. Their bags can go apart with no warning.
- **Should links out of the folder work?** If flights.csv is a link to a shared file elsewhere, the
  program won't start. If `rerouted/lists` is one, it shows NOT SAVED. Both say "access is denied",
  and README.md doesn't mention it.

### Tried, with nothing found
- About 7,900 random picks, deferrals, splits, joins, take-backs, cancellations, reinstatements and
  updates, over 60 small networks with five later restarts each. After each run, a separate script
  checked connections, space, cancellations, tags and the lists. No restart asked or changed anything.
- A connection of exactly the handling time and one a minute short, across midnight, three zones and
  a clock change. An offer that closes as it's picked. The edges of a delay, and wrong entries.
- Files with a BOM, CRLF, semicolons, Latin-1, stray quotes, repeated or empty columns, doubled
  content and huge numbers. A bags.csv and a plan.json that are cut short. Each was read as CSV should
  be, or refused with a reason.
- A second screen, also through a link to the folder. Keys pressed under the start-up report, Tab and
  `/` while finding, a 40 by 10 terminal, and 30 bags for one long name.
- 5,000 bags over 10,000 flights. 500 picks took 4 s in all. A start, and a preview, update,
  cancellation or reinstatement of a flight with 500 passengers, each took under half a second.

## 2027-01-08, second review, at b38b23d

Five more bugs, all outside what's proved. Each was seen in the built program, on a pseudo-terminal.
The code hasn't changed since the review above, so its findings stand. Cases use its files and its
start unless they say otherwise, and dates are in January 2027.

### Bugs, worst first

**1. Correcting an airport's time zone can bring a canceled flight back, with no warning.**
- Input: FRA has Europe/London by mistake, and the only flight is
  `SK9,FRA,TOS,2027-01-07 23:30Z,2027-01-08 03:00Z,2`. Book Ann, cancel SK9 and quit. Correct FRA to
  Europe/Berlin, leave flights.csv alone, start at 13:10, and press `1`.
- Right: SK9 is still canceled, and Ann has no route. NOTES.md says that a flight "stays canceled
  until it's reinstated", and rule 5 that it carries nothing. Its row and its instants are the same.
- Seen: the start asks nothing, and it says "Booked 1 bag for Ann on SK9." The flight now has two
  lists. The 7th's says "CANCELED. Load nothing.", and the 8th's says to load T1.
- If SK9 was delayed by `10` instead, its "delay is dropped, since it has left flights.csv", though
  NOTES.md says that a corrected zone keeps such a delay. If Ann was just booked on it, the program
  won't start, and says to put back a row that's still there.

**2. After a name is corrected, bags on the same flights can go apart without a split.**
- Input: give SK2 space for 2. bags.csv has `T1,A,Ann,TOS` and `T2,A,Anne,TOS`. Press `1` twice, which
  puts both on SK2 SK3. Quit, correct Anne to Ann, start at 19:30, and accept. Give SK3 space for `1`.
- Right: both come off SK3 and wait at OSL, as they do if the name was right from the start. By
  SPEC.md, only the agent splits bags. NOTES.md's exception is for an added bag that waits apart,
  and these two are booked on one route.
- Seen: the report says "they're apart from the others", though they share every flight. T1 then flies
  on, and T2 is left at OSL. If SK3 is canceled instead, they're two entries in the queue, and with
  other flights from OSL, `1` twice can put them on different ones.

**3. Correcting a name undoes a split, if the misspelled row comes first.**
- Input: bags.csv has `T1,B,Bobb,TOS`, `T2,B,Bob,TOS` and `T4,B,Bob,TOS`. Split Bob's two bags, and
  quit. Correct Bobb to Bob, start at 12:10, and accept.
- Right: T1 joins one part, and T2 and T4 stay apart, since the agent never joined them (rule 7).
  That's what happens if the corrected row comes last, or if T1 is a new bag in the first row.
- Seen: "Bob has more bags now, and they all wait in the queue together." The split is gone, and the
  earliest offer for the three is the next day's SK4.

**4. `/` doesn't find a tag or a flight that's typed as the files have it, with a space.**
- Input: bags.csv has `LH 482001,A,Ann,TOS`. Find `LH 482001`. Or write SK3 as `SK 3` in flights.csv,
  and find `SK 3` on the Flights page.
- Right: it finds the row, since the program accepted that spelling as the code.
- Seen: "Nothing here matches.", as if the bag weren't waiting. `LH482001` finds it.

**5. A practice start at an earlier time says that unchanged files have changed, and drops picks.**
- Input: book both. Start at 19:30, cancel SK3, and quit. Start at 12:00 again. It also happens by
  just repeating one command: start at 13:14:57, book both, wait four seconds, cancel SK3, and restart.
- Right: rule 13 says that with the files unchanged, a restart brings back the same picks and asks
  nothing. If an earlier clock is an exception, NOTES.md and the report should say so.
- Seen: "THE FILES HAVE CHANGED SINCE THE LAST RUN", and "Bob is off SK1. It no longer ends at their
  destination." She has to accept that or quit.

### For the owner to decide

- **Should a start report a booked flight whose times have moved?** SK9 leaves FRA for TOS at 00:05 on
  the 8th and the 9th, and Ann is on the first. Bring both rows forward ten minutes, to 23:55 on the
  7th and the 8th. The start asks nothing, and she's now on the second, arriving almost a day later.
  That follows from knowing a flight by its date, but rule 8 promises that no pick changes unreported.
- **How should a delay past midnight be entered in flights.csv?** Book Ann on a 23:50 flight, delay it
  by `30`, and later put 00:20 in its row. README.md says that "the file wins", but the program won't
  start: the flight "isn't in flights.csv".
- **Should "Goes on" give the day?** With SK3 running daily and space for 1, Ann gets today's and Bob
  tomorrow's. If both go on SK1, its list says just "SK3" for each, which could send two bags to one
  space. SK3's own lists are right. Canceling SK1 says that it "changes the load on SK3 SK3".
- **Should keys book bags while the Find line is still open?** With tags T11 and T22, press `/`, type
  `T`, press Shift-Tab or click a row, and type `22`. Both are booked on the next day's SK4, under a
  line that still reads "Find T". The notice names only Bob, and `u` undoes only his pick.
- **Should the selection follow bags that the clock sends down the queue?** Ann is first, and her offer
  closes, which leaves one for tomorrow. In a queue of 22 on 24 lines, the list scrolls to the bottom
  with her. Bob, who's now first with under five minutes left, is off the screen.
- **Should a tag keep its route under a new booking and name?** Book both, and next morning replace
  Ann's row with `T1,C,Cy,TOS`. The start asks nothing, and Cy's bag never enters the queue, since it
  counts as flown. That's right for a corrected owner, and strands the bag if a tag was used again.
- **Should invisible characters count in a name?** `Ann` with a zero-width space after it and `Ann` are
  two passengers on one booking. A Hebrew name with a right-to-left mark stops the program.
- **Should a `y` that's typed before the start-up report appears accept it?** It does. With an emptied
  bags.csv, every pick is then gone before she has read anything.

### Tried, with nothing found
- SIGTERM, SIGHUP and a closed terminal each keep the pick and free the lock. Renaming the folder in
  use shows NOT SAVED, and exits with 1. That line fits under an eight-flight offer on 24 lines, though
  a 12-line terminal has no room for it.
- Putting back an older plan.json mends the lists. Putting back the newer one brings back its
  cancellation, and `r` still returns its bags.
- Folders named with spaces, `..`, `*`, `:` or a trailing slash, and one named `rerouted`. Times with
  `24:00`, `+1` or a zone's name, and columns `spare` and `Spare`, are read rightly or refused.
- A pasted tag books nothing. Tab, a click on the pages and other pages' keys do nothing under a preview.
- 9,000 random keys, clicks and wheel turns on `sample`, in 12 runs, with resizes to as little as one
  line or column. None panicked, and no restart asked anything or changed a list. Few keys were picks.
- 3,000 airports and 50,000 flights, with 200 bags that wait along the way off 200 different flights.
  A start took 0.7 s, and a preview, update, cancellation, pick or deferral 1.1 to 1.5 s.
