# Bags That Missed the Flight

A rerouting queue for stranded luggage, as a full-screen terminal program. It finds onward flights
with room and workable connections, and leads with the bags whose best chance closes soonest.

## Run it

    stet build
    tmp/main sample --hub FRA --at "2027-01-07 14:00"

`sample` has two hundred bags at Frankfurt. `--at` starts the clock at that time at the hub, for
practice. Leave it out to use the real time. The folder has three CSV files:

| File | Columns | A row |
|-|-|-|
| airports.csv | `airport,time_zone,handling_minutes` | `FRA,Europe/Berlin,45` |
| flights.csv | `flight,from,to,departs,arrives,spare` | `SK1,FRA,OSL,2027-01-07 18:00,2027-01-07 20:00,6` |
| bags.csv | `tag,booking,passenger,destination` | `LH482001,WSGQXJ,Hiro Walsh,OSL` |

Every time, in the files and on the screen, is local to its own airport. `spare` is counted in bags,
before any that this program books.

| Page | Keys |
|-|-|
| Any | `↑` `↓` select, `Tab` next page, `/` find, `q` quit |
| Queue | `1` earliest arrival, `2` fewer transfers, `d` defer or recall, `s` split, `j` join, `u` undo the last pick |
| Booked | `u` take the bags back into the queue |
| Flights | `Enter` loading list, `c` cancel, `r` reinstate |

Each change is saved at once in the folder's `rerouted/`, and `rerouted/lists/` has an up-to-date
loading list for each departure that has been given bags. The next run carries on from there. To
enter a delay, new space or more bags, quit, edit the files and start again: it says which picks no
longer hold. To start over, delete `rerouted/`.

## What's proved

- Every booked route starts at the hub, and every connection allows that airport's handling time. A
  pick ends at the bags' destination, and leaves the handling time before its first flight.
- No flight is booked beyond its spare space, and a canceled flight carries nothing. A cancellation
  leaves the routes of other bags alone.
- Each passenger's bags start as one group with one route, and only a split or a join changes a
  group. No step loses or doubles a bag, or gives it another owner or destination.
- The queue has exactly the groups that aren't booked to their destination. Deferred ones come last,
  and otherwise they're in order of when the chance that was found for them closes.
- The bags picked out for a loading list are all booked on that flight, and are as many as are booked.

## What's only tested

- Reading the files, which includes turning local times into instants and telling passengers apart.
  The proofs are about the instants, so midnight and time zones rest on these tests.
- Finding routes: that they're the earliest and have the fewest transfers, when they close, and that
  whatever is offered can be booked. The search is compared with one that tries every route.
- Where a canceled flight's bags wait, and that bags are split only when the agent asks, or as
  NOTES.md says for a bag that's added later.
- Saving and restoring, through a kill, a power cut, a full disk and a second agent.
- The screen, the keys and the text of the lists. test/busy_day.py books 2,000 bags over 2,000
  flights with the built program, and checks the lists against the input on its own.
