# Notes

## Rules that must always hold
1. Every connection allows at least that airport's handling time, including across midnight and time
   zones, and after a delay. So does the time between picking a route and its first departure.
2. No flight receives more bags than its spare space, even after that's updated.
3. A passenger's bags stay together unless the agent splits them, and a start never joins bags that
   she split.
4. No bag is lost or listed twice: each is either in the queue or booked to its destination.
5. A canceled flight carries nothing, and its bags return to the queue. While its row is unchanged, it
   stays canceled until the agent reinstates it, even if the row leaves flights.csv and comes back.
6. The queue offers the earliest arrival there is, and leads with the bags whose best chance closes
   soonest.
7. The agent's work is kept. Once it's saved, the loading lists have just the bags that the plan puts
   on each flight. With the files unchanged, a restart asks nothing, and makes no difference to the
   times, the space, the picks or what `r` does at a given time.
8. A start never drops or changes a saved pick until the agent has accepted its report.
9. No screen saves over another screen's work, and practice never changes a real plan or its lists.
10. An update takes off exactly the bags and flights that its accepted preview named, and does nothing
    else to any bag.
11. A reinstatement moves only the bags that it puts back, and gives them exactly the route that they
    had before the cancellation.

## Other rules

### The files
- A mistake in a file stops the program, which names the line. Mistakes include a passenger with bags
  for two destinations, and a local time that's skipped or repeated as the clocks change, unless it
  has an offset such as `+01:00`. So are two rows of one flight on one day, even if a corrected time
  zone put them there.

### The queue
- Of routes that arrive together, the earliest offered has the fewest flights, and then closes last.
  The second offer has the fewest transfers there are, and is shown only if that's fewer.
- Every passenger is offered all of the space that's free. Only a pick holds space.
- Bags that only fit apart take their place in the queue from the chance that a split would give.
  Bags with no route come after the rest, and deferred bags come last, with their time still running.
- A pick is refused if its route has closed, and for three seconds after the clock replaces that offer
  or adds it. An offer that the agent's own step changed, as by an update, can be picked at once.
- Only waiting bags can be split, and the agent can join them while they wait on the same route.
- Any join, even one that a start makes, ends a deferral. The bags count as picked when the later of
  them were.

### Cancellations and reinstatements
- A flight can be canceled even after it was due to leave. Its bags stay on any earlier flight that
  has closed, and rejoin the queue where that lands. If that's their destination, as it can be after a
  change to bags.csv, they count as delivered.
- `r` goes by the flight's latest cancellation, and ends the deferral of the bags that it puts back.
  Bags that have since come off an earlier flight of the route go back on that one too.
- A pick, split or join since then keeps bags from going back even if it was undone. So does a join
  that a start makes, even if the bags all lost one route, and so does a start that puts them with a
  bag that didn't have the route. A bag that leaves bags.csv is forgotten, and its passenger's others
  still go back.
- `r` leaves bags if a flight that they'd get back has closed, is canceled, has no room for them all or
  has left flights.csv, or if the route doesn't connect or end at their destination. They aren't tried
  again later.
- Its notice counts the bags put back, and names the other flights that gain bags. `u` undoes it for
  all of its bags that can still be taken back. An `r` that puts no bags back isn't a pick.

### Which picks stand
- At a start and at an update, each route is checked again, by the new times and space. Its closed
  flights are kept as far as they hold, and the rest only if all of it holds. So too little time after
  the pick, or too little space, undoes even a closed flight's pick, and bags that wait where a flight
  lands come off it if it reopens.
- When bags don't all fit, at a start, an update or an `r`, those with a closed flight in their route
  get places first. Within those, and within the rest, the earlier last pick wins, and then the group
  whose first bag comes first in bags.csv. All of an `r`'s picks have one time. Bags that don't fit
  together come off together, and later ones that do fit keep their places.

### Updates at the desk
- A delay is one or two whole numbers of elapsed minutes, from -180 to 2880. It replaces any earlier
  delay, and the flight must still land after it leaves. Space is counted as in flights.csv, and
  entering the file's own number removes that update.
- A refused entry is cleared, and the prompt stays open with the reason.
- A closed flight can be updated. A canceled one can't, but keeps its updates.
- The preview has a line, with the tags, for each group of bags that would come off. It also names
  each that stays booked on the flight but would be offered an earlier arrival, if it alone were
  taken back. `n` or Esc goes back to the Flights page.
- The preview follows the clock. `y` is refused for three seconds after that changes who would come
  off what, but not after any other change to it.
- After an update or a cancellation, the agent is told how many bags returned, and which other
  flights' loads changed.
- A flight is marked "updated" while it differs from flights.csv, even if it's canceled. Its details
  and its list then give the file's departure, arrival and space, each only if it differs.
- Flights that leave together are in the order of flights.csv.

### A start after a change to flights.csv or airports.csv
- The program won't start if a flight with bags on it has left flights.csv.
- A flight whose date is moved by a corrected time zone keeps its cancellation, updates, bags and what
  `r` would put back. If its departure is edited too, the row goes by the date that it would have in
  the old zone.
- A start drops a delay if either of its row's times has changed, new space if its spare has, and both
  if the row has gone. The report names each, and the rest are in force when picks are checked.
- A time that's only written another way hasn't changed, and nor has one whose airport's time zone
  is corrected. That drops a delay only if the flight would no longer land after it leaves.

### A start after a change to bags.csv
- A bag that has left bags.csv leaves the lists. The report names it, and any saved bags that come
  off a flight, with those flights, or that enter or leave the queue.
- A bag that a passenger gains, by a new row or a corrected name, returns her others to the queue with
  it. But if she was split, or one of her flights has closed, her picks stand, and it joins her others
  on exactly the same flights, unless that would undo a split. Of several such groups, it joins the
  first in bags.csv. If there's none, it stays apart until the agent joins them. The report says which.
- A corrected tag counts as a new bag, so it joins the other part of its split if that waits at the hub.
- Bags that had the same flights join before their picks are checked, and so keep or lose them together.
- A passenger was split if she had several groups when the plan was saved, even if just one has bags
  left. If her name has gone, that passes to whoever has her bags with the fewest of anyone else's.
- Two bags that were split stay split through runs in which one has another owner, or is out of
  bags.csv. They're forgotten once a start without either has been accepted.

### Saving
- The program won't start on a saved plan that's damaged, is for another hub or has fields from a newer
  version, or on a folder that's open on another screen.
- Once the plan is saved, every list that can be written is. A save also brings back any list that
  has gone missing during the run, and the lists' folder.
- Until the plan and every list are written, the screen says NOT SAVED, and the save is tried again
  at each change and every two seconds. If the work is still unsaved when she quits, the exit code
  is 1.
- A flight that loses all of its bags keeps its list, which says that there's nothing to load. So
  does one that has left flights.csv. Its list is known by a name like `2027-01-07-FRA-SK2.txt` and
  the heading LOADING LIST. Other files in that folder, such as a renamed copy, are left alone.
- A screen whose rerouted/ has been deleted saves nothing until there's a new one. It carries on there
  only if that has no plan and isn't open on another screen. Otherwise it says that another screen has
  taken over, even if the plan was only copied there.
- A plan.json or a list that's a link isn't saved, wherever it leads.

### Plans from older versions
- Without pick times, a flight counts as picked when the plan is next opened, or when it closed if
  that's sooner.
- A plan that isn't marked as real or practice opens either way, with no warning, and becomes real
  when it's first saved without `--at`.
- A flight that was canceled before its bags' routes were saved comes back empty.
- Without saved departures, flights go by their dates alone, until the plan is next saved.
- If a plan has one passenger as two, because her name was written two ways, that counts as a
  corrected name.
