// What the screen shows, and what each key does.
import extra/term_ui as ui
import extra/tui { Run, Style }
import ./app { App, Page, SplitChoice }
import ./details { alarm, caution, heading }
import ./plan { Group }
import ./prompt { Prompt }
import ./queue { Entry }
import ./routes { Route }
import ./schedule { FlightId }
import ./wording

// The details take at least this many lines, so that the list above them seldom changes size.
const detail_lines = 8

const queue_columns = [
  ui.TableColumn { title: "Left", width: :fixed(6), align: :right },
  ui.TableColumn { title: "Passenger" },
  ui.TableColumn { title: "Bags", width: :fixed(4), align: :right },
  ui.TableColumn { title: "To", width: :fit },
  ui.TableColumn { title: "Earliest", width: :fixed(17) },
  ui.TableColumn { title: "Fewer transfers", width: :fixed(17) },
]

const booked_columns = [
  ui.TableColumn { title: "Left", width: :fixed(6), align: :right },
  ui.TableColumn { title: "Passenger" },
  ui.TableColumn { title: "Bags", width: :fixed(4), align: :right },
  ui.TableColumn { title: "To", width: :fit },
  ui.TableColumn { title: "Arrives", width: :fixed(9) },
  ui.TableColumn { title: "Flights" },
]

const flight_columns = [
  ui.TableColumn { title: "Left", width: :fixed(6), align: :right },
  ui.TableColumn { title: "Flight", width: :fit },
  ui.TableColumn { title: "Route", width: :fit },
  ui.TableColumn { title: "Departs", width: :fixed(16) },
  ui.TableColumn { title: "Bags", width: :fixed(5), align: :right },
  ui.TableColumn { title: "Space", width: :fixed(5), align: :right },
  ui.TableColumn { title: "" },
]

// This runs again after every key or timer, so change the state only inside a handler.
pub fn show(edit app: App, now: Moment) {
  if ui.every("clock", 1s) { app.tick(now) }
  header(edit app, now)
  filter_line(edit app)
  match app.page {
    :queue => queue_page(edit app, now)
    :booked => booked_page(edit app, now)
    :flights => flights_page(edit app, now)
  }

  ui.text(
    app.notice.text,
    style: if app.notice.is_warning { alarm } else { Style { color: :green } },
  )
  if app.save_problem is some(problem) { ui.text("NOT SAVED: {problem}", style: alarm) }
  if ui.is_pressed(:char('q'), help: "quit") { ui.quit() }
  ui.key_help()
  dialog(edit app, now)
  report_dialog(edit app)
}

fn dialog(edit app: App, now: Moment) {
  match app.dialog else return {
    :split(split) => split_dialog(edit app, split, now)
    :cancel(id) => cancel_dialog(edit app, id, now)
    :prompt(prompt) => prompt_dialog(edit app, prompt, now)
    :preview(preview, was_refused) => {
      preview_dialog(edit app, details.of_preview(app, preview), was_refused, now)
    }
    :loading_list(lines) => list_dialog(edit app, lines)
  }
}

fn header(edit app: App, now: Moment) {
  ui.row(gap: 2, () => {
    var tab = Size(Int(app.page))
    ui.tabs("pages", Page.all.map(page => page.title), edit tab, takes_focus: false)
    if ui.is_pressed(:tab, help: "page") { tab = (tab + 1) % Page.all.size }
    if tab != Int(app.page) { app.turn_to(Page.all[tab]) }

    ui.spacer()
    waiting = app.queue.sum(entry => app.plan.groups[entry.group].tags.size)
    ui.label("{wording.bags(waiting)} waiting")
    time = wording.full_time(app.plan.schedule, app.plan.hub, now)
    ui.label("{app.plan.schedule.airports[app.plan.hub].code} {time}", heading)
  })
}

fn filter_line(edit app: App) {
  if app.is_typing_filter {
    ui.row(gap: 1, () => {
      ui.label("Find", caution)
      var text = copy app.filter
      if ui.text_input("filter", edit text, "a name, booking, tag, airport or flight") {
        app.is_typing_filter = false
      }

      if text != app.filter { app.set_filter(text) }
    })
  } else if not app.filter.is_empty() {
    ui.label("Showing only \"{app.filter}\". Esc shows everything.", caution)
  }

  if ui.is_pressed(:char('/'), help: "find") {
    app.is_typing_filter = true
    app.set_filter("")
    ui.focus("filter")
  }

  // Once she has typed it, the line above names this key, and the help has no room for it.
  help = if app.is_typing_filter { "show everything" } else { "" }
  if (app.is_typing_filter or not app.filter.is_empty()) and ui.is_pressed(:escape, help: help) {
    app.is_typing_filter = false
    app.set_filter("")
  }
}

fn empty_panel(app: App, text: Str) {
  detail_panel("", [
    Run { text: if app.filter.is_blank() { text } else { "Nothing here matches." } },
  ])
}

fn row_list(edit app: App, columns: [ui.TableColumn], now: Moment) {
  app.selected = ui.table_list(
    app.page.name,
    columns,
    app.rows.size,
    app.selected,
    (row, column) => {
      match app.rows[row] {
        :waiting(entry) => queue_cell(app, app.queue[entry], column, now)
        :booked(group) => booked_cell(app, app.plan.groups[group], column, now)
        :flight(id) => flight_cell(app, id, column, now)
      }
    },
  )
}

fn queue_page(edit app: App, now: Moment) {
  row_list(edit app, queue_columns, now)
  if ui.is_pressed(:char('u'), help: "undo") { app.undo_pick(now) }
  entry = app.selected_entry() else return empty_panel(app, "No bags are waiting.")
  detail_panel(
    details.title(app, app.plan.groups[entry.group]),
    details.of_entry(app.plan, entry, now),
  )
  defer_help = if entry.is_deferred { "recall" } else { "defer" }
  if ui.is_pressed(:char('1'), help: "earliest") { app.pick(:earliest, now) }
  if ui.is_pressed(:char('2'), help: "fewer") { app.pick(:fewer_transfers, now) }
  if ui.is_pressed(:char('d'), help: defer_help) { app.defer(now) }
  if ui.is_pressed(:char('s'), help: "split") { app.begin_split() }
  if ui.is_pressed(:char('j'), help: "join") { app.join(now) }
}

fn split_dialog(edit app: App, take split: SplitChoice, now: Moment) {
  group = copy app.plan.groups[split.group]
  ui.dialog(
    "split",
    "Which of {app.owner(group).name}'s bags go separately?",
    width: :fixed(60),
    () => {
      height = ui.Length.fixed(min(group.tags.size, 10))
      split.selected = ui.list("tags", group.tags.size, split.selected, height: height, at => {
        ui.label("[{if split.marked.has(group.tags[at]) { "x" } else { " " }}] {group.tags[at]}")
      })

      if ui.is_pressed(:char(' '), help: "mark") { split.toggle(group.tags[split.selected]) }
      app.revise_split(split)
      if ui.is_pressed(:enter, help: "split") { app.confirm_split(now) }
      if ui.is_pressed(:escape, help: "keep together") { app.close_dialog() }
      ui.key_help()
    },
  )
}

fn queue_cell(app: App, entry: Entry, column: Size, now: Moment) {
  group = app.plan.groups[entry.group]
  style = Style { dim: entry.is_deferred }
  match column {
    0 => time_left(entry.closes(), now)
    1 => ui.label(
      "{if entry.is_deferred { "(deferred) " } else { "" }}{app.owner(group).name}",
      style,
    )
    2 => ui.label("{group.tags.size}", style, :right)
    3 => ui.label(app.plan.schedule.airports[group.destination].code, style)
    4 => if entry.earliest is some(route) {
      ui.label(summary(app, entry, route), style)
    } else if entry.if_split is not none {
      ui.label("only if split", caution)
    } else {
      ui.label("no route", alarm)
    }
    else => ui.label(entry.fewer_transfers.map(route => summary(app, entry, route)) else "", style)
  }
}

fn summary(app: App, entry: Entry, route: Route) -> Text {
  destination = app.plan.groups[entry.group].destination
  stops = if route.legs.size == 1 {
    "direct"
  } else {
    (route.legs.size - 1).with_noun("stop", "stops")
  }

  "{wording.short_time(app.plan.schedule, destination, route.arrives)} {stops}"
}

fn booked_page(edit app: App, now: Moment) {
  row_list(edit app, booked_columns, now)
  at = app.selected_booking() else return empty_panel(app, "No bags are booked.")
  group = app.plan.groups[at]
  detail_panel(details.title(app, group), details.of_booking(app.plan, group))
  if ui.is_pressed(:char('u'), help: "take back") { app.take_back([at], now) }
}

fn booked_cell(app: App, group: Group, column: Size, now: Moment) {
  schedule = app.plan.schedule
  arrives = schedule.flights[group.legs[group.legs.size - 1]].arrives
  match column {
    0 => time_left(schedule.closes(group.legs[0]), now)
    1 => ui.label(app.owner(group).name)
    2 => ui.label("{group.tags.size}", align: :right)
    3 => ui.label(schedule.airports[group.destination].code)
    4 => ui.label(wording.short_time(schedule, group.destination, arrives))
    else => ui.label(wording.numbers(schedule, group.legs))
  }
}

fn flights_page(edit app: App, now: Moment) {
  row_list(edit app, flight_columns, now)
  id = app.selected_flight() else return empty_panel(app, "There are no flights.")
  detail_panel("", details.of_flight(app, id))
  if ui.is_pressed(:enter, help: "loading list") { app.show_list(id) }
  if ui.is_pressed(:char('d'), help: "delay") { app.begin_update(id, :delay) }
  if ui.is_pressed(:char('s'), help: "space") { app.begin_update(id, :space) }
  if app.plan.canceled.has(id) {
    if ui.is_pressed(:char('r'), help: "reinstate") { app.reinstate(id, now) }
  } else if ui.is_pressed(:char('c'), help: "cancel flight") {
    app.begin_cancel(id)
  }
}

fn flight_cell(app: App, id: FlightId, column: Size, now: Moment) {
  schedule = app.plan.schedule
  flight = schedule.flights[id]
  match column {
    0 => time_left(if app.plan.canceled.has(id) { none } else { schedule.closes(id) }, now)
    1 => ui.label(flight.number)
    2 => ui.label("{schedule.airports[flight.from].code} → {schedule.airports[flight.to].code}")
    3 => ui.label(wording.full_time(schedule, flight.from, flight.departs))
    4 => ui.label("{app.plan.load(id)}", align: :right)
    5 => ui.label("{flight.spare}", align: :right)
    else => ui.row(gap: 1, () => {
      if app.plan.canceled.has(id) { ui.label("canceled", alarm) }
      if flight.is_updated() { ui.label("updated", caution) }
    })
  }
}

fn cancel_dialog(edit app: App, id: FlightId, now: Moment) {
  ui.dialog("cancel", "Is this flight canceled?", width: :fixed(60), () => {
    ui.text(wording.flight(app.plan.schedule, id))
    ui.text("{wording.bags(app.effects_of_canceling(id, now).returned)} will return to the queue.")
    if now > app.plan.schedule.flights[id].departs {
      ui.text("It was due to have left already.", caution)
    }

    if ui.is_pressed(:char('y'), help: "yes, it's canceled") { app.cancel(id, now) }
    if ui.is_pressed(:char('n'), help: "no") or ui.is_pressed(:escape) { app.close_dialog() }
    ui.key_help()
  })
}

fn prompt_dialog(edit app: App, take prompt: Prompt, now: Moment) {
  ui.dialog("prompt", prompt.field.title, width: :fixed(70), () => {
    ui.text(wording.flight(app.plan.schedule, prompt.flight), heading)
    for line in wording.as_listed(app.plan.schedule, prompt.flight) { ui.text(line, caution) }
    ui.text(prompt.field.hint)
    is_entered = ui.text_input("entry", edit prompt.text, "Type it, and press Enter for a preview")
    if prompt.problem is some(problem) { ui.text(problem.message, alarm) }
    app.set_prompt_text(prompt.text)
    if is_entered { app.preview_update(now) }
    if ui.is_pressed(:escape, help: "close") { app.close_dialog() }
    ui.key_help()
  })
}

fn preview_dialog(edit app: App, lines: [Text], was_refused: Bool, now: Moment) {
  text_dialog("preview", lines, () => {
    if was_refused {
      ui.text("That has just changed. Check it, and press y again.", alarm)
    }

    if ui.is_pressed(:char('y'), help: "apply") { app.apply_update(now) }
    if ui.is_pressed(:char('n'), help: "change nothing") or ui.is_pressed(:escape) {
      app.close_dialog()
    }
  })
}

fn list_dialog(edit app: App, lines: [Text]) {
  text_dialog("reading", lines, () => {
    if ui.is_pressed(:escape, help: "close") or ui.is_pressed(:enter) { app.close_dialog() }
  })
}

fn report_dialog(edit app: App) {
  if app.unaccepted.is_empty() { return }
  text_dialog("report", ["THE FILES HAVE CHANGED SINCE THE LAST RUN"] + app.unaccepted, () => {
    if ui.is_pressed(:char('y'), help: "accept") { app.accept() }
    if ui.is_pressed(:char('q'), help: "quit, and change nothing") { ui.quit() }
  })
}

fn text_dialog(name: Str, lines: [Text], footer: fn()) {
  ui.dialog(name, "", width: :percent(95), height: :percent(90), () => {
    ui.scroll_list("lines", lines.size, at => ui.text(lines[at]))
    footer()
    ui.key_help()
  })
}

fn time_left(closes: Moment?, now: Moment) {
  left = (closes else return ui.label("-", align: :right)) - now
  style = if left < 0s {
    Style { dim: true }
  } else if left < 15m {
    alarm
  } else if left < 1h {
    caution
  } else {
    Style {}
  }

  ui.label(wording.span(left), style, :right)
}

fn detail_panel(title: Str, lines: [Run]) {
  ui.panel(title, height: :fixed(max(lines.size, detail_lines) + 2), () => {
    for line in lines { ui.label(line.text, line.style) }
  })
}
