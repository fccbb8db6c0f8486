# Notes

## Open questions
- Should `r` put back bags that a start has joined? That join "counts as any join does", so `r` leaves
  them in the queue, even if they all lost one route.
- Should a corrected tag stay apart if the other part of its split waits at the hub? It can't be told
  from a new bag, so it joins that part.

## Rules that must always hold
1. Every connection allows at least that airport's handling time, including across midnight and
   time zones. So does the time between picking a route and its first departure.
2. No flight receives more bags than its spare space.
3. A passenger's bags stay together unless the agent chooses to split them.
4. No bag is lost or listed twice: each is either in the queue or booked to its destination.
5. A canceled flight carries nothing, and its bags return to the queue.
6. The queue offers the earliest arrival there is, and leads with the bags whose best chance closes
   soonest.
7. The loading lists say what the agent picked, and her work survives a restart.
8. A start never drops or changes a saved pick until the agent has accepted its report.
9. A practice run never changes a real plan or its lists.
10. Once work is saved, no list names a bag that the plan doesn't put on that flight.
11. An update takes off exactly the bags and flights that its accepted preview named.
12. After any update, rules 1 and 2 hold by the new times and space.
13. With the files unchanged, a restart brings back the same times, space and picks, and asks
    nothing.
14. Bags that a reinstatement puts back have exactly the route that they had before the cancellation.
15. Reinstating a flight moves no other bags.
16. With the files unchanged, a restart makes no difference to what `r` does at a given time.
17. No screen saves over another screen's work.
18. While its row is unchanged, a canceled flight stays canceled until the agent reinstates it.
19. A start never joins bags that the agent split.

## Other rules
- A passenger's bags must share a destination. If an older plan has her as two, because her name was
  written two ways, that counts as a corrected name.
- A mistake in a file stops the program, which names the line. So does a local time that's skipped
  or repeated as the clocks change, unless it has an offset such as `+01:00`.
- A passenger's best chance is the route that arrives earliest. It closes one handling time before
  its first flight leaves.
- Of routes that arrive together, the earliest offered has the fewest flights, and then closes last.
- The second offer has the fewest transfers there are, and is shown only if that's fewer.
- Every passenger is offered all of the space that's free. Only a pick holds space.
- Bags that only fit apart take their place in the queue from the chance that a split would give.
  Bags with no route come after the rest, and deferred bags come last, with their time still running.
- If the route on the screen has closed when it's picked, the pick is refused.
- For three seconds after the clock replaces an offer, or adds a second one, picking it is refused.
  An offer that's unchanged, or that the agent's own step changed, can be picked at once.
- Only waiting bags can be split, and split bags can be joined while they wait on the same route.
- Bags can be taken back from a flight until it closes. A flight can be canceled even after it was
  due to leave. It stays canceled until it's reinstated, even if its row leaves flights.csv and
  comes back.
- If a later flight is canceled once bags are on their way, they stay on any earlier flight that has
  closed, and rejoin the queue where that lands.
- Bags that have passed through their destination, as they can have if it's changed in bags.csv,
  count as delivered there if the flight that took them on is canceled.
- A flight that loses all of its bags keeps its list, which says that there's nothing to load. So
  does one that has left flights.csv. Its list is known by a name like `2027-01-07-FRA-SK2.txt` and
  the heading LOADING LIST. Other files in that folder, such as a renamed copy, are left alone.
- At a start, a saved route is checked against the files again. Its closed flights are kept as far as
  they hold, and the rest only if all of it holds. A bag that has left bags.csv leaves the lists.
  The agent is told of any saved bags that come off a flight, or that enter or leave the queue.
- An edit that leaves too little time after a pick, or too little space, undoes even a closed
  flight's pick, once she accepts it. If the handling time still fits after the pick, it stands.
- When bags no longer all fit, those with a closed flight in their route keep their places first.
  Within those, and within the rest, the earlier last pick wins, and then the group whose first bag
  comes first in bags.csv. Bags that don't fit together come off together, and later ones that do
  fit keep their places.
- A bag that a passenger gains, by a new row or a corrected name, returns her others to the queue with
  it, and the report names the flights that they come off. But if she was split, or one of her flights
  has closed, her picks stand, and it joins her others on exactly the same flights, unless that would
  undo a split. Of several such groups, it joins the first in bags.csv. If there's none, it stays apart
  until the agent joins them. The report says which.
- That counts as any join does, so it ends a deferral, and `r` leaves those bags. Bags that had the
  same flights join before their picks are checked, and so keep or lose them together.
- A passenger was split if she had several groups when the plan was saved, even if just one has bags
  left. If her name has gone, that passes to whoever has her bags with the fewest of anyone else's.
- Two bags that were split stay split through runs in which one has another owner, or is out of
  bags.csv. They're forgotten once a start without either has been accepted.
- Joined bags count as picked when the later of them were. In a plan from before pick times were
  saved, a flight counts as picked when the plan is next opened, or when it closed if that's sooner.
- A flight is known by its number, airport and local date of departure in flights.csv, so one that's
  delayed past midnight at the desk keeps its bags and its list's file. The program won't start if
  one with bags on it has left flights.csv.
- A row whose departure is unchanged is the same flight, even if a corrected time zone moves its date.
  It keeps its cancellation, updates, bags and lost routes, and its list takes the new date. If the
  departure is edited too, the row goes by the date that it would have in the old zone. A plan from
  before departures were saved goes by the dates alone, until it's next saved.
- A corrected zone that puts two rows of one flight on one day is a mistake in the files.
- It also won't start on a saved plan that's damaged, is for another hub or has fields from a newer
  version, or on a folder that's open on another screen.
- A plan from before practice was kept apart opens either way, with no warning, and becomes real
  when it's first saved without `--at`.
- Once the plan is saved, every list that can be written is. A save also brings back any list that
  has gone missing during the run, and the lists' folder.
- Until the plan and every list are written, the screen says NOT SAVED, and the save is tried again
  at each change and every two seconds. If the work is still unsaved when she quits, the exit code
  is 1.
- A screen whose rerouted/ has been deleted saves nothing until there's a new one. It carries on there
  only if that has no plan and isn't open on another screen. Otherwise it says that another screen has
  taken over, even if the plan was only copied there.
- A plan.json or a list that's a link isn't saved, wherever it leads.

### Updates at the desk
- A delay is one or two whole numbers of elapsed minutes, from -180 to 2880, counted from the times
  in flights.csv. It replaces any earlier delay, and the flight must still land after it leaves.
  Space is counted as in flights.csv, and entering the file's own number removes that update.
- A refused entry is cleared, and the prompt stays open with the reason.
- A closed flight can be updated. A canceled one can't, but keeps its updates.
- Picks stand or come off as they would at a start with the new times and space, and a flight has
  closed or not by its new time. So bags that wait where a flight lands come off it if it reopens.
  Splits and deferrals stay, and no update books bags.
- The preview has a line, with the tags, for each group of bags that would come off. It also names
  each that stays booked on the flight but would be offered an earlier arrival, if it alone were
  taken back. Only `y` applies it, and `n` or Esc goes back to the Flights page.
- The preview follows the clock. `y` is refused for three seconds after that changes who would come
  off what, but not after any other change to it.
- An update is the agent's own step, so an offer that it changes to other flights can be picked at
  once. Afterward she's told how many bags returned, and which other flights' loads changed.
- A flight is marked "updated" while it differs from flights.csv, even if it's canceled. Its details
  and its list then give the file's departure, arrival and space, each only if it differs.
- Flights that leave together are in the order of flights.csv.
- Updates are saved with the plan, and flights.csv is never written. A start drops a delay if either
  of its row's times has changed, new space if its spare has, and both if the row has gone. The
  report names each, and the rest are in force when picks are checked.
- A time that's only written another way hasn't changed, and nor has one whose airport's time zone
  is corrected. That drops a delay only if the flight would no longer land after it leaves.

### Reinstating a flight
- `r` puts back the bags that the flight's latest cancellation returned to the queue, each on the
  whole route that it had, and ends their deferral. It leaves any that the agent has booked, split or
  joined since, even if she undid that. A flight canceled before these routes were saved comes back
  empty.
- That's a pick made when she presses `r`, so rules 1 to 5 apply. Bags stay as they are if a flight
  that they'd get back has closed, is canceled, has no room for them all or has left flights.csv, or
  if the route doesn't connect or end at their destination. They aren't tried again later.
- If not all fit, places go as when space is cut. These picks have one time, so bags that are on
  their way come first, and then the order of bags.csv decides.
- `u` in the queue undoes it as one pick, for all of its bags that can still be taken back. An `r`
  that puts no bags back isn't a pick.
- Bags that have since come off an earlier flight of the route, as when a delay reopens it, go back
  on that one too.
- If a start has put them together with a bag that didn't have that route, they all stay in the
  queue. A bag that leaves bags.csv is forgotten, and its passenger's others still go back.
- The notice counts the bags put back, and names the other flights that gain bags.
