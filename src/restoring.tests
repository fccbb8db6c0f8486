import ./passengers
import ./saved { encode }
import ./schedule { Delay, Update }
import ./wording
import ./world { ada, at, bo, cy, di, flight, new_plan, route }

// Ada goes by London, Bo goes direct, Cy is deferred, and one of Di's bags goes ahead.
fn worked_on() -> Plan {
  var plan = new_plan()
  plan.book(ada, route("LH1 BA1"), at("12:00"))
  plan.book(bo, route("LH4"), at("12:00"))
  plan.set_deferred(cy, true)
  plan.split(di, ["D3"])
  plan.book(4, route("QR1 QR2"), at("12:00"))
  plan.cancel(flight("QR0"), at("12:00"))
  plan
}

fn source_of(plan: Plan) -> Text { encode(plan, world.stranded()) }

fn restore_unedited(source: Str, time: Str) -> Restored {
  restore(source, world.network(), world.airport("FRA"), world.stranded(), at(time))
}

// Restores the plan from `worked_on`, after one text has replaced another in the agent's files.
fn after_edit(before: Str, after: Str, time: Str = "13:00") -> Restored {
  restore_edited(source_of(worked_on()), before, after, time)
}

fn restore_edited(source: Str, before: Str, after: Str, time: Str) -> Restored {
  schedule = Schedule.read(
    world.airports_csv.replace(before, after),
    world.flights_csv.replace(before, after),
  )
  hub = world.airport("FRA")
  stranded = passengers.read(world.bags_csv.replace(before, after), schedule, hub)
  restore(source, schedule, hub, stranded, at(time))
}

fn flights_of(restored: Restored, tag: Str) -> Text {
  group = restored.plan.groups.first_where(each => each.tags.has(tag)) else panic("no {tag}")
  wording.numbers(restored.plan.schedule, group.legs)
}

test "picks, splits, deferrals and cancellations come back, even once the flights have left" {
  restored = restore_unedited(source_of(worked_on()), each("12:00", "17:30", "23:59"))
  expect restored.plan.groups == worked_on().groups and restored.changes == []
  expect restored.plan.canceled == worked_on().canceled
}

test "a flight stays canceled while its row is out of flights.csv" {
  without = after_edit("QR0,DOH,SYD,2027-01-08 00:14,2027-01-08 22:00,9\n", "")
  put_back = restore_unedited(source_of(without.plan), "13:00")
  expect put_back.plan.canceled.has(flight("QR0"))
}

test "a delay keeps its bags, unless it breaks their connection" {
  expect after_edit("10:00,2027-01-08 12:40", "11:00,2027-01-08 13:40").changes == []

  restored = after_edit("18:40", "18:41")
  expect restored.changes == ["Ada is off LH1 BA1. Those flights don't connect."]
  expect flights_of(restored, "A1") == ""
  expect flights_of(after_edit("18:40", "18:41", each("17:30", "23:00")), "A1") == "LH1"
}

// The picks were made at 12:00, and handling at the hub takes 45 minutes.
test "a pick is undone if a corrected departure leaves no handling time after it" {
  restart = each("11:00", "12:05", "23:00")
  restored = after_edit("07 18:00", "07 {each("12:30", "12:44")}", restart)
  expect restored.changes == ["Ada is off LH1 BA1. That route had closed before it was picked."]
  expect restored.plan.groups[ada] == new_plan().groups[ada]

  in_time = after_edit("07 18:00", "07 12:45", restart)
  expect in_time.changes == [] and flights_of(in_time, "A1") == "LH1 BA1"
}

test "a pick is undone if a longer handling time no longer fits after it" {
  restart = each("12:05", "23:00")
  restored = after_edit("Berlin,45", "Berlin,241", restart)
  expect restored.changes == ["Di is off QR1 QR2. That route had closed before it was picked."]
  expect flights_of(restored, "D3") == "" and flights_of(restored, "A1") == "LH1 BA1"
  expect after_edit("Berlin,45", "Berlin,240", restart).changes == []
}

test "a second pick, from where the bags landed, is held to its own time" {
  var plan = worked_on()
  plan.cancel(flight("BA1"), at("23:00"))
  plan.book(ada, route("BA2"), at("23:00") + 1us)
  expect restore_unedited(source_of(plan), "23:05").plan.groups == plan.groups

  // 23:00 in London is an hour after the pick, less a microsecond. The flight needs a new key.
  source = source_of(plan).replace("2027-01-08-LHR-BA2", "2027-01-07-LHR-BA2")
  restored = restore_edited(source, "2027-01-08 11:00", "2027-01-07 23:00", "23:05")
  expect restored.changes == ["Ada is off BA2. That route had closed before it was picked."]
  expect flights_of(restored, "A1") == "LH1"
}

test "a plan without pick times is kept, as if each pick was as late as it could have been" {
  source = """
    \{"hub":"FRA","canceled":[],"groups":[\{"passenger":0,"tags":["A1","A2"],
    "flights":["2027-01-07-FRA-LH1","2027-01-07-LHR-BA1"],"is_deferred":false}]}
    """
  restored = restore_unedited(source, "18:00")
  expect restored.changes == [] and flights_of(restored, "A1") == "LH1 BA1"
  expect restored.plan.groups[ada].picked_at == [at("17:15"), at("18:00")]
}

test "bags that no longer fit return to the queue together" {
  restored = after_edit("12:40,5", "12:40,1")
  expect restored.changes == ["Bo is off LH4. There isn't room for these bags."]
  expect restored.plan.groups[bo] == new_plan().groups[bo]
}

test "bags aren't sent on to a destination that's no longer theirs" {
  restored = after_edit("Ada,JFK", "Ada,SYD")
  expect restored.changes == ["Ada is off LH1 BA1. It no longer ends at their destination."]
  expect flights_of(after_edit("Ada,JFK", "Ada,SYD", "17:30"), "A1") == "LH1"
}

test "the agent is told of bags whose flights have all closed, but now end in the wrong place" {
  (before, after, line) = each(
    ("Ada,JFK", "Ada,SYD", "Ada is in the queue at JFK, since LH1 BA1 won't end at SYD."),
    (
      "BA1,LHR,JFK,2027-01-07 19:40,2027-01-07",
      "BA1,LHR,DOH,2027-01-07 19:40,2027-01-08",
      "Ada is in the queue at DOH, since LH1 BA1 won't end at JFK.",
    ),
  )
  restored = after_edit(before, after, "23:00")
  expect restored.changes == [line]
  expect restore_edited(source_of(restored.plan), before, after, "23:00").changes == []
}

test "the agent is told of waiting bags that now count as delivered" {
  var plan = worked_on()
  plan.cancel(flight("BA1"), at("23:00"))
  expect restore_edited(source_of(plan), "Ada,JFK", "Ada,LHR", "23:00").changes
    == ["Ada has left the queue, since LH1 will end at LHR."]
}

test "bags that flew past their new destination stay there if the later flight is canceled" {
  var restored = after_edit("Ada,JFK", "Ada,LHR", "23:00")
  expect flights_of(restored, "A1") == "LH1 BA1"
  restored.plan.cancel(flight("BA1"), at("23:00"))
  expect flights_of(restored, "A1") == "LH1"
  expect not restored.plan.is_waiting(restored.plan.groups[ada])
}

test "a bag that turns up joins its passenger's others, unless they've left or are split and booked" {
  together = after_edit("A2,A", "A3,AAA,Ada,JFK\nA2,A")
  expect together.plan.groups[ada].tags == ["A1", "A3", "A2"] and flights_of(together, "A1") == ""
  expect together.changes == [
    "Ada is off LH1 BA1. A passenger's bags stay together.",
    "Ada has more bags now, and they all wait in the queue together.",
  ]

  late = after_edit("A1,A", "A3,AAA,Ada,JFK\nA1,A", "17:30")
  expect flights_of(late, "A1") == "LH1 BA1" and flights_of(late, "A3") == ""
  expect late.changes == ["Ada has more bags now, and they're apart from the others."]

  split = after_edit("D2,", "D4,DDD,Di,SYD\nD2,")
  expect flights_of(split, "D3") == "QR1 QR2" and split.plan.groups[di].tags == ["D1", "D2", "D4"]
  expect split.changes
    == ["Di has more bags now, and they've joined others that wait in the queue. They're together."]

  var plan = new_plan()
  plan.split(ada, ["A2"])
  for part in [ada, 4] { plan.book(part, route("LH4"), at("12:00")) }
  booked = restore_edited(source_of(plan), "B1,", "A3,AAA,Ada,JFK\nB1,", "13:00")
  expect ["A1", "A2", "A3"].map(tag => flights_of(booked, tag)) == ["LH4", "LH4", ""]
  expect booked.changes == late.changes
}

test "a bag that turns up isn't kept from others that the same edit brings back to the hub" {
  schedule = Schedule.read(world.airports_csv, world.flights_csv.replace("18:40,3", "18:40,1"))
  hub = world.airport("FRA")
  stranded = passengers.read("{world.bags_csv}\nA3,AAA,Ada,JFK", schedule, hub)
  restored = restore(source_of(worked_on()), schedule, hub, stranded, at("17:30"))
  expect restored.plan.groups[ada].tags == ["A1", "A2", "A3"]
}

test "bags that turn up one after another, once the first have left, wait together" {
  first = after_edit("B1,", "A3,AAA,Ada,JFK\nB1,", "17:30")
  second =
    restore_edited(source_of(first.plan), "B1,", "A3,AAA,Ada,JFK\nA4,AAA,Ada,JFK\nB1,", "17:30")
  expect second.plan.groups.any(group => group.tags == ["A3", "A4"])
}

test "two passengers who turn out to be one are brought together" {
  restored = after_edit("BBB,Bo", "AAA,Ada")
  expect restored.plan.groups[ada].tags.size == 4 and flights_of(restored, "B1") == ""
}

// Ada's bags were split, and are both on LH4, as Bo's are. His were picked last.
fn all_on_lh4() -> Plan {
  var plan = new_plan()
  plan.split(ada, ["A1"])
  for part in [ada, 4] { plan.book(part, route("LH4"), at("12:00")) }
  plan.book(bo, route("LH4"), at("12:30"))
  plan
}

test "gained bags join the group on their flights that's first in bags.csv, as picked last" {
  restored = restore_edited(source_of(all_on_lh4()), "BBB,Bo", "AAA,Ada", "13:00")
  hers = restored.plan.groups.filter(group => group.passenger == ada)
  expect hers.map(group => group.tags.join(" ")) == ["A1 B1 B2", "A2"]
  expect hers.map(group => group.picked_at[0]) == [at("12:30"), at("12:00")]
  expect restored.changes
    == ["Ada has more bags now, and they've joined others on LH4. They're together."]
}

test "the report says so if only some gained bags can join others" {
  restored =
    restore_edited(source_of(all_on_lh4()), "B1,BBB,Bo", "A3,AAA,Ada,JFK\nB1,AAA,Ada", "13:00")
  expect restored.changes == [
    "Ada has more bags now, and some have joined others on LH4. Those are together, and the rest are apart.",
  ]
}

test "a join at a start ends a deferral and forgets a lost route, as any join does" {
  var plan = all_on_lh4()
  plan.cancel(flight("LH4"), at("12:30"))
  for part in [ada, bo, 4] { plan.set_deferred(part, true) }
  restored = restore_edited(source_of(plan), "BBB,Bo", "AAA,Ada", "13:00").plan
  expect restored.groups.filter(group => group.is_deferred).map(group => group.tags.join(" "))
    == ["A2"]
  expect restored.lost_routes.keys().map(((_, tag)) => copy tag) == ["A2"]
}

test "a new passenger or a new spelling disturbs nothing, and a removed bag is reported" {
  expect after_edit("C1,", "E1,EEE,Ed,JFK\nC1,").changes == []
  expect flights_of(after_edit("Ada", "Ada King"), "A1") == "LH1 BA1"

  restored = after_edit("A2,AAA,Ada,JFK\n", "")
  expect restored.changes == ["A2 has left bags.csv, so it's on no loading list."]
  expect restored.plan.load(flight("LH1")) == 1
}

// Ada's bags were on LH1 BA1, and Bo's are on LH4.
fn with_ba1_canceled() -> Text {
  var plan = worked_on()
  plan.cancel(flight("BA1"), at("12:00"))
  source_of(plan)
}

const ba1_row = "BA1,LHR,JFK,2027-01-07 19:40,2027-01-07 22:40,3\n"
const lh1_row = "LH1,FRA,LHR,2027-01-07 18:00,2027-01-07 18:40,3\n"

// Reinstates BA1, and returns the tags that go back.
fn reinstate_ba1(take plan: Plan, stranded: [Passenger]) -> List<Text> {
  id = plan.schedule.ids_by_key()["2027-01-07-LHR-BA1"]
  put_back = rebooking.reinstate(edit plan, id, stranded, at("13:00"))
  put_back.flat_map(group => copy plan.groups[group].tags)
}

fn put_back_unedited(source: Str) -> List<Text> {
  reinstate_ba1(restore_unedited(source, "13:00").plan, world.stranded())
}

fn put_back_after_edit(source: Str, before: Str, after: Str) -> List<Text> {
  plan = restore_edited(source, before, after, "13:00").plan
  stranded = passengers.read(world.bags_csv.replace(before, after), plan.schedule, plan.hub)
  reinstate_ba1(plan, stranded)
}

test "bags go back after a restart, even if some of them have left bags.csv" {
  expect put_back_unedited(with_ba1_canceled()) == ["A1", "A2"]
  (before, after) = each(("Ada", "Ada King"), ("A2,AAA,Ada", "A2,EEE,Ed"))
  expect put_back_after_edit(with_ba1_canceled(), before, after) == ["A1", "A2"]
  expect put_back_after_edit(with_ba1_canceled(), "A1,AAA,Ada,JFK\n", "") == ["A2"]
}

test "bags don't go back if an edit has broken their route, or given their passenger another bag" {
  (before, after): (Str, Str) = each(
    ("18:40", "18:41"),
    ("18:40,3", "18:40,1"),
    (lh1_row, ""),
    ("Ada,JFK", "Ada,LHR"),
    ("A1,A", "A3,AAA,Ada,JFK\nA1,A"),
    ("B1,", "A3,AAA,Ada,JFK\nB1,"),
  )
  expect put_back_after_edit(with_ba1_canceled(), before, after) == []
}

test "a lost route outlasts a run without one of its flights, but not one without its bags" {
  without_flight = restore_edited(with_ba1_canceled(), each(lh1_row, ba1_row), "", "13:00")
  expect without_flight.changes == []
  expect put_back_unedited(source_of(without_flight.plan)) == ["A1", "A2"]

  without_bags =
    restore_edited(with_ba1_canceled(), "A1,AAA,Ada,JFK\nA2,AAA,Ada,JFK\n", "", "13:00")
  expect put_back_unedited(encode(without_bags.plan, world.stranded()[1..])) == []
}

test "bags that were split before the cancellation go back after a restart too" {
  var plan = new_plan()
  plan.split(ada, ["A2"])
  for part in [ada, 4] { plan.book(part, route("LH1 BA1"), at("12:00")) }
  plan.cancel(flight("BA1"), at("12:00"))
  expect put_back_unedited(source_of(plan)) == ["A1", "A2"]
}

const lh4_row = "LH4,FRA,JFK,2027-01-08 10:00,2027-01-08 12:40,5"

// LH4 leaves an hour late and lands on time, with space for 7.
fn with_updates() -> Plan {
  world.new_plan_with("LH4", Update { delay: Delay { departure: 60 }, spare: 7 })
}

test "updates come back, and are in force when the picks are checked" {
  var plan = world.new_plan_with("LH1", Update { delay: Delay { arrival: -1 }, spare: 4 })
  for group in [ada, bo] { plan.book(group, route("LH1 BA0"), at("12:00")) }
  restored = restore_unedited(source_of(plan), "13:00")
  expect restored.changes == [] and restored.plan.groups == plan.groups
  expect restored.plan.schedule.flights == plan.schedule.flights
}

test "an edit drops just the update whose part of the row it changes" {
  times = "2027-01-08-FRA-LH4's delay is dropped, since its times have changed in flights.csv."
  space = "2027-01-08-FRA-LH4's space for 7 is dropped, since its spare has changed in flights.csv."
  (before, after, changes, minutes, spare): (Str, Str, List<Text>, Int, Int) = each(
    ("08 10:00", "08 10:01", [times], 0, 7),
    ("08 10:00", "08 11:00", [times], 0, 7),
    ("08 10:00", "08 10:00Z", [times], 0, 7),
    ("12:40,5", "12:39,5", [times], 0, 7),
    ("12:40,5", "12:40,6", [space], 60, 6),
    ("12:40,5", "12:41,7", [times, space], 0, 7),
    ("08 10:00", "08T10:00:00+01:00", [], 60, 7),
    ("12:40,5", "12:40,05", [], 60, 7),
    ("America/New_York", "America/Chicago", [], 60, 7),
    ("14:00,2", "14:05,3", [], 60, 7),
  )
  restored = restore_edited(source_of(with_updates()), before, after, "13:00")
  lh4 = restored.plan.schedule.flights.first_where(each => each.number == "LH4") else panic("gone")
  expect restored.changes == changes
  expect lh4.delay() == Delay { departure: minutes } and lh4.spare == spare
  expect restore_edited(source_of(restored.plan), before, after, "13:00").changes == []
}

test "a row that has gone drops its delay and new space, and they don't come back with it" {
  without = restore_edited(source_of(with_updates()), lh4_row, "", "13:00")
  expect without.changes == [
    "2027-01-08-FRA-LH4's delay is dropped, since it has left flights.csv.",
    "2027-01-08-FRA-LH4's space for 7 is dropped, since it has left flights.csv.",
  ]

  put_back = restore_unedited(source_of(without.plan), "13:00")
  expect put_back.changes == [] and put_back.plan.schedule.flights == world.network().flights
}

test "a corrected time zone drops a delay that would land the flight before it leaves" {
  plan = world.new_plan_with("LH4", Update { delay: Delay { departure: 460 } })
  expect restore_edited(source_of(plan), "America/New_York", "America/Halifax", "13:00").changes
    == ["2027-01-08-FRA-LH4's delay is dropped, since it would no longer land after it leaves."]
}

test "picks are checked against the times that a corrected time zone gives" {
  expect after_edit("Europe/Berlin", "Asia/Karachi").changes
    == ["Di is off QR1 QR2. That route had closed before it was picked."]
}

fn refusal(source: Str) -> Text {
  _ = restore_unedited(source, "13:00") catch e { return e.message }
  "it was accepted"
}

test "a plan that can't be trusted is refused" {
  text = source_of(worked_on())
  expect refusal(text[..text.size - 1]).starts_with("plan.json can't be read: ")
  expect refusal(text.replace("\"FRA\"", "\"LHR\"")) == "plan.json is for the hub LHR"
  expect refusal(text.replace(`"picked_at":[]`, `"picked_at":["2027-01-07T11:00:00Z"]`))
    .starts_with("plan.json can't be read: ")
  expect refusal(source_of(with_updates()).replace(":60", ":2881"))
    .starts_with("plan.json can't be read: ")
  expect refusal(text.replace("B1", "A1")) == "plan.json lists A1 twice"
  expect refusal(text.replace("LH4", "LH5")).contains("bags on 2027-01-08-FRA-LH5, which isn't in")
}
