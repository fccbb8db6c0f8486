# Notes

## Open questions
- **What is a passenger's "best chance"?** It's taken to be the route that arrives earliest. It
  closes one handling time before its first flight leaves.
- **What if a later flight of a route is canceled once the bags are on their way?** They stay on
  any earlier flight that has closed, and return to the queue at the airport where that lands.

## Rules that must always hold
1. Every connection allows at least that airport's handling time, including across midnight and
   time zones. So does the time between picking a route and its first departure.
2. No flight receives more bags than its spare space.
3. A passenger's bags stay together unless the agent chooses to split them.
4. No bag is lost or listed twice: each is either in the queue or booked to its destination.
5. A canceled flight carries nothing, and its bags return to the queue.
6. The queue offers the earliest arrival there is, and leads with the bags whose best chance closes
   soonest.
7. The loading lists say what the agent picked, and her work survives a restart.
