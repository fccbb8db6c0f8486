# Notes

## Open questions
- **Should practice on an older plan give a warning?** A plan from before practice was kept apart
  opens either way, so `--at` can still change one that holds real work. One start without `--at`
  makes it real, once any report is accepted.

## Rules that must always hold
1. Every connection allows at least that airport's handling time, including across midnight and
   time zones. So does the time between picking a route and its first departure.
2. No flight receives more bags than its spare space.
3. A passenger's bags stay together unless the agent chooses to split them.
4. No bag is lost or listed twice: each is either in the queue or booked to its destination.
5. A canceled flight carries nothing, and its bags return to the queue.
6. The queue offers the earliest arrival there is, and leads with the bags whose best chance closes
   soonest.
7. The loading lists say what the agent picked, and her work survives a restart.
8. A start never drops or changes a saved pick until the agent has accepted its report.
9. A practice run never changes a real plan or its lists.
10. Once work is saved, no list names a bag that the plan doesn't put on that flight.

## Other rules
- A passenger is a booking and a name, in any case or spacing, but accents count. Her bags must
  share a destination.
- A mistake in a file stops the program, which names the line. So does a local time that's skipped
  or repeated as the clocks change, unless it has an offset such as `+01:00`.
- A passenger's best chance is the route that arrives earliest. It closes one handling time before
  its first flight leaves.
- Of routes that arrive together, the earliest offered has the fewest flights, and then closes last.
- The second offer has the fewest transfers there are, and is shown only if that's fewer.
- Every passenger is offered all of the space that's free. Only a pick holds space.
- Bags that only fit apart take their place in the queue from the chance that a split would give.
  Bags with no route come after the rest, and deferred bags come last, with their time still running.
- If the route on the screen has closed when it's picked, the pick is refused.
- For three seconds after the clock replaces an offer, or adds a second one, picking it is refused.
  An offer that's unchanged, or that the agent's own step changed, can be picked at once.
- Only waiting bags can be split, and split bags can be joined while they wait on the same route.
- Bags can be taken back from a flight until it closes. A flight can be canceled even after it was
  due to leave, and a reinstated one comes back empty. It stays canceled until it's reinstated, even
  if its row leaves flights.csv and comes back.
- If a later flight is canceled once bags are on their way, they stay on any earlier flight that has
  closed, and rejoin the queue where that lands.
- Bags that have passed through their destination, as they can have if it's changed in bags.csv,
  count as delivered there if the flight that took them on is canceled.
- A flight that loses all of its bags keeps its list, which says that there's nothing to load. So
  does one that has left flights.csv. Its list is known by a name like `2027-01-07-FRA-SK2.txt` and
  the heading LOADING LIST. Other files in that folder, such as a renamed copy, are left alone.
- At a start, a saved route is checked against the files again. Its closed flights are kept as far as
  they hold, and the rest only if all of it holds. A bag that has left bags.csv leaves the lists.
  The agent is told of any saved bags that come off a flight, or that enter or leave the queue.
- An edit that leaves too little time after a pick, or too little space, undoes even a closed
  flight's pick, once she accepts it. If the handling time still fits after the pick, it stands.
- When bags no longer all fit, those with a closed flight in their route keep their places first.
  Within those, and within the rest, the earlier last pick wins, and then the group whose first bag
  comes first in bags.csv. Bags that don't fit together come off together, and later ones that do
  fit keep their places.
- A bag that's added to bags.csv returns its passenger's others to the queue with it. But if she was
  split, or one of her flights has closed, her picks stand, and it joins any of her bags that wait
  at the hub. If none do, it waits apart until the agent joins them, and the agent is told.
- Joined bags count as picked when the later of them were. In a plan from before pick times were
  saved, a flight counts as picked when the plan is next opened, or when it closed if that's sooner.
- A flight is known by its number, airport and local date of departure. The program won't start if
  one with bags on it has left flights.csv. So for a delay past midnight, add a row for the new date,
  and cancel the old one. If that number already flies on the new date, add a letter, as in LH1D.
- It also won't start on a saved plan that's damaged, is for another hub or has fields from a newer
  version, or on a folder that's open on another screen.
- A plan from before practice was kept apart opens either way, and becomes real when it's first
  saved without `--at`.
- Once the plan is saved, every list that can be written is. A save also brings back any list that
  has gone missing during the run, and the lists' folder.
- Until the plan and every list are written, the screen says NOT SAVED, and the save is tried again
  at each change and every two seconds. If the work is still unsaved when she quits, the exit code
  is 1.
