# Bags That Missed the Flight

A rerouting queue for stranded luggage, as a full-screen terminal program. It finds onward flights
with room and workable connections, and leads with the bags whose best chance closes soonest.

## Run it

    stet build
    tmp/main sample --hub FRA --at "2027-01-07 14:00"

`sample` has two hundred bags at Frankfurt. `--at` starts the clock at that time at the hub, for
practice. Leave it out to use the real time. The folder has three CSV files:

| File | Columns | A row |
|-|-|-|
| airports.csv | `airport,time_zone,handling_minutes` | `FRA,Europe/Berlin,45` |
| flights.csv | `flight,from,to,departs,arrives,spare` | `SK1,FRA,OSL,2027-01-07 18:00,2027-01-07 20:00,6` |
| bags.csv | `tag,booking,passenger,destination` | `LH482001,WSGQXJ,Hiro Walsh,OSL` |

Every time, in the files and on the screen, is local to its own airport. `spare` is counted in bags,
before any that this program books.

A passenger is a booking and a name. Only the name's letters, with their accents and other marks, and
its digits count, in order and in any case. So `Jan de Vries` is `Jan DeVries`, and `O'Neil` is
`O’Neil`. That's the rule's limit too: `René` and `Rene` are two passengers, as are `Ann Lee` and
`Lee Ann`, while `Jo Ann` and `Joann` on one booking are one, as are names with no letter or digit.

| Page | Keys |
|-|-|
| Any | `↑` `↓` select, `Tab` next page, `/` find, `q` quit |
| Queue | `1` earliest arrival, `2` fewer transfers, `d` defer or recall, `s` split, `j` join, `u` undo the last pick |
| Booked | `u` take the bags back into the queue |
| Flights | `Enter` loading list, `d` delay, `s` spare space, `c` cancel, `r` reinstate |

A delay is in minutes from the times in flights.csv: `40` moves departure and arrival, `0 25` gives
each its own, and `0` removes it. `Enter` previews a delay or new space, with whose bags would come
off and who could arrive sooner, and only `y` applies it. The flight is then marked "updated".
flights.csv is never written. If you change that row's times or spare later, the file wins.

`r` puts back the bags that the flight's cancellation returned to the queue, each on the whole route
that it had, unless you've booked, split or joined them since. That's a pick made as you press it:
bags stay in the queue if their route has closed, filled up or broken, and `u` in the queue undoes it.

Each change is saved at once in the folder's `rerouted/`, and `rerouted/lists/` has an up-to-date
loading list for each departure that has been given bags. The next run carries on from there. To
enter more bags or flights, quit, edit the files and start again: it reports which picks and updates
no longer hold, and writes nothing until you press `y` to accept that. `q` leaves the plan and the
lists as they were, so that you can put a mistaken edit right. To start over, delete `rerouted/`.
A screen that was left open can't save over the new plan. It shows NOT SAVED, says that another
screen has taken over, and exits with code 1.

A flight is known by its number, airport and date, so a row that's moved to another day is another
flight, and a delay past midnight belongs at the desk. But a row that's unchanged is the same flight
even if a corrected time zone moves its date, and its list takes the new date. A bag is known by its
tag, so a tag keeps its route under a new owner, unless it has to return to the queue with that
owner's other bags.

Links out of the folder are refused, and so are links out of `rerouted/`, though that can be a link
itself.

A plan that's begun with `--at` is practice, and one that's begun without it is real. Opening either
the other way changes nothing, and exits with code 1. So practice on a copy of the three files, or
delete `rerouted/` afterward.

## What's proved

The proofs are about the plan in memory, and don't rule out a crash or a hang. The keys, the screen,
saving the plan and rebuilding it at a start are only tested.

**The files,** once they've been cut into rows and cells and accepted
- The airports, flights and bags are just those in the rows, with the rows' handling times and spare
  space. No tag is there twice, no two flights share a list's file, and bags with one booking and
  name are one passenger's. Telling whether two spellings are one name is only tested.
- A flight's times are the only instants at which its own airports' clocks show what the row says,
  unless the row gives an offset, which is then used. So the rules below hold across midnight, time
  zones and clock changes. This leaves out the years 0 and 9999, and times finer than a millisecond.

**Every plan,** even after a restart or an update
- Every route starts at the hub, and every connection allows that airport's handling time. So does
  the time between picking a flight and its departure.
- No flight is booked beyond its spare space, and a canceled flight carries nothing.

Those go by the flight times, pick times, space and cancellations that the plan holds. That a start
restores these correctly, and that an update keeps the cancellations, are only tested.

**The agent's steps,** within one run
- In a new plan, each passenger's bags are one group, with her destination. No step loses or doubles
  a bag, or gives it another owner or destination.
- A pick books the chosen offer or nothing, records its time, and ends at the bags' destination.
  The plan refuses a route only if it would break a rule. The screen also refuses an offer that has
  just changed, which is only tested.
- Bags stay together until the agent splits them, and apart until she joins them. A start can regroup
  them too, which is only tested.
- A split moves just the chosen bags, and a join merges two groups that are one passenger's and have
  one route. A refused join says that the passenger has no other bags waiting there exactly when
  that's true.
- A cancellation cancels that flight alone. Its bags keep only the earlier flights that have closed.
  A take-back keeps only closed flights too, and is refused only if all have closed. Either way the
  bags are back in the queue, unless their route had already passed through their destination.
- A cancellation remembers the whole route of each bag that it returns to the queue, and of no
  other. That's kept through a deferral, a take-back or an update, and forgotten when the bag is
  booked, split or joined, or the flight is reinstated.
- A reinstatement brings back that flight alone. Any bags that it moves get exactly the route that
  its cancellation took from them, as a new pick, and are no longer deferred.
- If all of a group's bags lost one route to that cancellation, they go back unless it can't be
  booked now, as when it has closed or others got the space. Who gets the space is only tested.
- None of those steps touches any other bags.
- An update that's applied gives its flight the previewed delay or space, and changes no other
  flight's times or space. It takes off exactly the bags and flights in its preview, books none, and
  keeps splits and deferrals. That no bags come off needlessly is only tested.
- Any change leaves the queue up to date and the plan marked as unsaved.

**A start**
- Nothing is written to the plan or the lists while a report waits to be accepted. That the report
  covers every pick that changed, that it reaches the screen and that only `y` accepts it are only
  tested.

**The queue and the lists**
- The queue has each group that isn't booked to its destination, once, and no others. Deferred ones
  come last, and otherwise they're in order of when their best chance closes.
- When the queue is made, every offer can be booked, and arrives and closes when it says. No route
  that could be booked arrives before the first offer, or has fewer transfers than the second. An
  offer is missing only if there's no such route. A split is suggested exactly when a bag could
  arrive sooner alone. A tick of the clock makes the queue again if any offer has closed.
- The bags picked out for a loading list are exactly those booked on that flight, each once. The
  list's text and its file are only tested.

## What's only tested

- Cutting the files into rows, reading codes, names and the digits of a time, accepting a good file
  and wording what's wrong with a bad one. The time zones' rules are taken from Stet's database.
- That a restart brings back the same picks, pick times, splits and cancellations, reports a pick
  that no longer holds and bags that enter or leave the queue, and splits bags only as NOTES.md says.
  That it never joins bags that were split, and joins gained bags to others on the same flights.
  src/restart.tests tries generated edits to the files against its own record of the picks, splits
  and cancellations.
- That a corrected time zone leaves each flight its cancellation, updates, bags and list, and what `r`
  would put back. src/zones.tests checks all but the list on generated work.
- Who keeps a place when space is cut, on generated bookings and cuts.
- Reading a delay or new space as it's typed. That an update keeps the picks and cancellations that
  a start would, that its preview and notice say so, who could arrive sooner, and that a restart
  brings it back. src/updates.tests checks those on generated work.
- The notice after `r`, who goes back when not all fit, and that a restart makes no difference to
  it. src/reinstating.tests checks those on generated work, against a slow model. Undoing it, and
  `r` after an edit to the files or on an older plan, are tested by examples.
- Which updates a start drops, and that it reports them.
- That practice and real work are kept apart, and that no screen saves over another's work.
- The three seconds in which an offer that the clock has replaced can't be picked. That a preview
  follows the clock, and the three seconds in which `y` is then refused.
- Writing the plan and the lists, through a kill, a power cut, a full disk and a second agent, and
  with lists that are blocked, deleted, out of date or for a flight that has left flights.csv.
- That each key takes the right step, on the selected bags and at the current time.
- The screen and the text of the lists. test/busy_day.py books 2,000 bags over 2,000 flights with
  the built program, cancels, reinstates and updates some, and checks the lists against the input
  on its own.
