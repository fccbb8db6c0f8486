# Bags That Missed the Flight

This is a full-screen terminal program for a baggage agent at a hub airport, where a late arrival has
left bags behind. It finds onward flights that have room and workable connections, and shows first the
bags whose best chance will be gone soonest. You pick a route for each passenger, and it writes a
loading list for each departure.

## Try it

The folder `sample` has two hundred bags at Frankfurt. Build the program, and start it on that folder:

    stet build
    tmp/main sample --hub FRA --at "2027-01-07 14:00"

`--at` makes this a practice run, whose clock starts at that time at the hub. Leave it out for real work.

The program opens on the queue of waiting bags. A flight *closes* one handling time before it leaves,
since that's how long its airport needs to get a bag on board, and it can't be picked after that. A
route closes with its first flight. The queue's first column is the time left until a passenger's best
chance closes, which is the route that arrives earliest.

1. Type `/Hiro Walsh` and press Enter to find that passenger. The panel at the bottom shows the routes.
2. Press `1` to pick the earliest arrival. Its first flight closes at 14:10, so you have ten minutes.
   The screen says "Booked 2 bags for Hiro Walsh on KL155 KL799."
3. Press `q` to quit, and print the first flight's list by
   `cat sample/rerouted/lists/2027-01-07-FRA-KL155.txt`.

```
LOADING LIST
KL155  FRA Thu 07 Jan 14:55 → AMS Thu 07 Jan 16:10
2 bags, of space for 6. Closes Thu 07 Jan 14:10.

Tag       Passenger   Booking  To   Comes off  Goes on
LH482001  Hiro Walsh  WSGQXJ   JFK  -          KL799
LH482002  Hiro Walsh  WSGQXJ   JFK  -          KL799
```

The next run carries on from that pick. To start over, delete `sample/rerouted/`.

## The keys

| Page | Keys |
|-|-|
| Any | `↑` `↓` select, `Tab` next page, `/` find, `Esc` show everything again, `q` quit |
| Queue | `1` earliest arrival, `2` fewer transfers, `d` defer or recall, `s` split, `j` join, `u` undo the last pick |
| Booked | `u` take the bags back from the flights that haven't closed |
| Flights | `Enter` loading list, `d` delay, `s` spare space, `c` cancel, `r` reinstate |

Deferring sends bags to the back of the queue. A passenger's bags travel as one group, unless you
split them so that they can take different routes.

A delay or new space is an *update*. A delay is in minutes from the times in flights.csv: `40` moves
departure and arrival, `0 25` gives each its own, and `0` removes it. `Enter` previews the update, with
whose bags would come off and who could arrive sooner, and only `y` applies it.

Canceling a flight returns its bags to the queue. `r` reinstates the flight and puts those bags back,
each on the whole route that it had, unless you've booked, split or joined them since. That's a pick
made as you press it, so bags stay in the queue if their route has closed, filled up or broken, and `u`
in the queue undoes it.

## Your own files

Give the program a folder with three CSV files, which it only reads:

| File | Columns | A row |
|-|-|-|
| airports.csv | `airport,time_zone,handling_minutes` | `FRA,Europe/Berlin,45` |
| flights.csv | `flight,from,to,departs,arrives,spare` | `SK1,FRA,OSL,2027-01-07 18:00,2027-01-07 20:00,6` |
| bags.csv | `tag,booking,passenger,destination` | `LH482001,WSGQXJ,Hiro Walsh,JFK` |

Every time, in the files and on the screen, is local to its own airport. `spare` is counted in bags,
before any that this program books.

A flight is known by its number, airport and date, so a row that's moved to another day is another
flight. Enter a delay past midnight with `d`, which keeps the flight's bags and list. A row that's
unchanged is the same flight even if a corrected time zone moves its date, and its list takes the new
date.

A bag is known by its tag, so a tag keeps its route under a new owner, unless it has to return to the
queue with that owner's other bags.

A passenger is a booking and a name. Only the name's letters, with their accents and other marks, and
its digits count, in order and in any case. So `Jan de Vries` is `Jan DeVries`, and `O'Neil` is
`O’Neil`. By the same rule, `René` and `Rene` are two passengers, as are `Ann Lee` and `Lee Ann`, while
`Jo Ann` and `Joann` on one booking are one, as are names with no letter or digit.

## Saving and starting again

Each change is saved at once to the *plan*, which is the folder's `rerouted/plan.json`.
`rerouted/lists/` has an up-to-date loading list for each departure that has been given bags.

To enter more bags or flights, quit, edit the files and start again. If you change the times or spare
of a flight that you had updated, the file wins. The program reports which picks and updates no longer
hold, and writes nothing until you press `y` to accept that. `q` leaves the plan and the lists as they
were, so that you can put a mistaken edit right.

If you delete `rerouted/` and start over, a screen that was left open can't save over the new plan. It
shows NOT SAVED, says that another screen has taken over, and exits with code 1.

A plan that's begun with `--at` is practice, and one that's begun without it is real. Opening either
the other way changes nothing, and exits with code 1. So practice on a copy of the three files, or
delete `rerouted/` afterward.

Links out of the folder are refused, and so are links out of `rerouted/`, though that can be a link
itself.

## Known limits

- `/` doesn't find a tag or a flight that's typed with a space.
- For bags that wait along the way, the report may say "It no longer ends at their destination" when
  the reason is space or time.
- A practice start at an earlier `--at` can report changed files and drop picks. That's against rule 7
  in NOTES.md, by which a restart on unchanged files changes nothing.
- A closed flight that's canceled by mistake comes back empty, and `r` doesn't name the bags that it
  leaves.
- "Goes on" in a list gives no day.
- A `y` typed before the start's report appears accepts it.

## What's proved

`stet prove` shows that the following hold for every input. The proofs are about the plan in memory,
and don't rule out a crash or a hang.

**The files,** once they've been cut into rows and cells and accepted
- The airports, flights and bags are just those in the rows, with the rows' handling times and spare
  space. No tag is there twice, no two flights share a list's file, and bags with one booking and
  name are one passenger's.
- A flight's times are the only instants at which its own airports' clocks show what the row says,
  unless the row gives an offset, which is then used. So the rules below hold across midnight, time
  zones and clock changes. This leaves out the years 0 and 9999, and times finer than a millisecond.

**Every plan,** by the flight times, pick times, space and cancellations that it holds
- Every route starts at the hub, and every connection allows that airport's handling time. So does
  the time between picking a flight and its departure.
- No flight is booked beyond its spare space, and a canceled flight carries nothing.

**The agent's steps,** within one run
- In a new plan, each passenger's bags are one group, with her destination. No step loses or doubles
  a bag, or gives it another owner or destination.
- A pick books the chosen offer or nothing, records its time, and ends at the bags' destination.
  The plan refuses a route only if it would break a rule.
- Bags stay together until the agent splits them, and apart until she joins them.
- A split moves just the chosen bags, and a join merges two groups that are one passenger's and have
  one route. A refused join says that the passenger has no other bags waiting there exactly when
  that's true.
- A cancellation cancels that flight alone. Its bags keep only the earlier flights that have closed.
  Bags that are taken back keep only closed flights too, and that's refused only if all have closed.
  Either way the bags are back in the queue, unless their route had already passed through their
  destination.
- A cancellation remembers the whole route of each bag that it returns to the queue, and of no
  other. That's kept through a deferral, a take-back or an update, and forgotten when the bag is
  booked, split or joined, or the flight is reinstated.
- A reinstatement brings back that flight alone. Any bags that it moves get exactly the route that
  its cancellation took from them, as a new pick, and are no longer deferred.
- If all of a group's bags lost one route to that cancellation, they go back unless it can't be
  booked now, as when it has closed or others got the space.
- None of those steps touches any other bags.
- An update that's applied gives its flight the previewed delay or space, and changes no other
  flight's times or space. It takes off exactly the bags and flights in its preview, books none, and
  keeps splits and deferrals.
- Any change leaves the queue up to date and the plan marked as unsaved.

**A start**
- Nothing is written to the plan or the lists while a report waits to be accepted.

**The queue and the lists**
- The queue has each group that isn't booked to its destination, once, and no others. Deferred ones
  come last, and otherwise they're in order of when their best chance closes.
- When the queue is made, every offer can be booked, and arrives and closes when it says. No route
  that could be booked arrives before the first offer, or has fewer transfers than the second. An
  offer is missing only if there's no such route. A split is suggested exactly when a bag could
  arrive sooner alone. A tick of the clock makes the queue again if any offer has closed.
- The bags picked out for a loading list are exactly those booked on that flight, each once.

## What's only tested

`stet test --scripts` tries the rest, on examples and on generated work.

- **Reading.** Tests cover cutting the files into rows, reading codes and the digits of a time, telling
  whether two spellings are one name, accepting a good file and wording what's wrong with a bad one.
  The time zones' rules are taken from Stet's database.
- **The keys and the screen.** Tests check what the screen shows, and that each key takes the right
  step, on the selected bags and at the current time. They check that a preview follows the clock, and
  that an offer or a preview is refused for three seconds after the clock changes it.
- **Updates.** Tests cover reading what's typed. They check that an update keeps the picks and
  cancellations that a start would, so that no bags come off needlessly, that its preview and notice
  say so, and who could arrive sooner.
- **Space.** Tests check who keeps a place when space is cut, and who goes back after `r` if not all fit.
- **Reinstating.** Tests cover the notice after `r`, undoing it, and `r` after a restart, after an edit
  to the files or on an older plan.
- **Starting again.** Tests check that a restart brings back the same picks, pick times, splits,
  cancellations and updates, even under a corrected time zone. They check which updates it drops, and
  that it splits and joins bags only as NOTES.md says.
- **The start's report.** Tests check that it covers every pick or update that no longer holds, and the
  bags that enter or leave the queue. They check that it reaches the screen, and that only `y` accepts it.
- **Saving.** Tests cover writing the plan and the lists through a kill, a power cut and a full disk,
  and with lists that are blocked, deleted, out of date or for a flight that has left flights.csv. They
  check that practice and real work are kept apart, that no screen saves over another's work, and which
  links are refused.
- **The lists.** Tests check their text and their files. test/busy_day.py books 2,000 bags over 2,000
  flights with the built program, cancels, reinstates and updates some, and checks the lists against
  the input on its own.

NOTES.md has the program's other rules, and AGENTS.md is a guide to the code.
