// What the screen shows, and what each key does.
import extra/term_ui as ui
import extra/tui { Run, Style }
import ./app { App }
import ./details { alarm, caution, heading }
import ./queue { Entry }
import ./routes { Route }
import ./wording

// The details take at least this many lines, so that the list above them seldom changes size.
const detail_lines = 8

const queue_columns = [
  ui.TableColumn { title: "Left", width: :fixed(6), align: :right },
  ui.TableColumn { title: "Passenger" },
  ui.TableColumn { title: "Bags", width: :fixed(4), align: :right },
  ui.TableColumn { title: "To", width: :fit },
  ui.TableColumn { title: "Earliest", width: :fixed(17) },
  ui.TableColumn { title: "Fewer transfers", width: :fixed(17) },
]

// This runs again after every key or timer, so change the state only inside a handler.
pub fn show(edit app: App, now: Moment) {
  if ui.every("clock", 1s) { app.tick(now) }
  hub = app.plan.hub
  time = wording.full_time(app.plan.schedule, hub, now)
  ui.label("{app.plan.schedule.airports[hub].code} {time}", style: heading, align: :right)

  queue_page(edit app, now)
  ui.text(
    app.notice.text,
    style: if app.notice.is_warning { alarm } else { Style { color: :green } },
  )
  if ui.is_pressed(:char('q'), help: "quit") { ui.quit() }
  ui.key_help()
  split_dialog(edit app, now)
}

fn queue_page(edit app: App, now: Moment) {
  app.selected = ui.table_list(
    "queue",
    queue_columns,
    app.queue.size,
    app.selected,
    (row, column) => { queue_cell(app, app.queue[row], column, now) },
  )

  entry = app.selected_entry() else return detail_panel("", [Run { text: "No bags are waiting." }])
  detail_panel(
    details.title(app, app.plan.groups[entry.group]),
    details.of_entry(app.plan, entry, now),
  )
  defer_help = if entry.is_deferred { "recall" } else { "defer" }
  if ui.is_pressed(:char('1'), help: "earliest") { app.pick(:earliest, now) }
  if ui.is_pressed(:char('2'), help: "fewer") { app.pick(:fewer_transfers, now) }
  if ui.is_pressed(:char('d'), help: defer_help) { app.defer(now) }
  if ui.is_pressed(:char('s'), help: "split") { app.begin_split() }
  if ui.is_pressed(:char('j'), help: "join") { app.join(now) }
}

fn split_dialog(edit app: App, now: Moment) {
  var split = copy (app.split else return)
  group = copy app.plan.groups[split.group]
  ui.dialog(
    "split",
    "Which of {app.owner(group).name}'s bags go separately?",
    width: :fixed(60),
    () => {
      height = ui.Length.fixed(min(group.tags.size, 10))
      split.selected = ui.list("tags", group.tags.size, split.selected, height: height, at => {
        ui.label("[{if split.marked.has(group.tags[at]) { "x" } else { " " }}] {group.tags[at]}")
      })

      if ui.is_pressed(:char(' '), help: "mark") { split.toggle(group.tags[split.selected]) }
      app.split = split
      if ui.is_pressed(:enter, help: "split") { app.confirm_split(now) }
      if ui.is_pressed(:escape, help: "keep together") { app.split = none }
      ui.key_help()
    },
  )
}

fn queue_cell(app: App, entry: Entry, column: Size, now: Moment) {
  group = app.plan.groups[entry.group]
  style = Style { dim: entry.is_deferred }
  match column {
    0 => time_left(entry.closes(), now)
    1 => ui.label(
      "{if entry.is_deferred { "(deferred) " } else { "" }}{app.owner(group).name}",
      style,
    )
    2 => ui.label("{group.tags.size}", style, :right)
    3 => ui.label(app.plan.schedule.airports[group.destination].code, style)
    4 => if entry.earliest is some(route) {
      ui.label(summary(app, entry, route), style)
    } else if entry.if_split is not none {
      ui.label("only if split", caution)
    } else {
      ui.label("no route", alarm)
    }
    else => ui.label(entry.fewer_transfers.map(route => summary(app, entry, route)) else "", style)
  }
}

fn summary(app: App, entry: Entry, route: Route) -> Text {
  destination = app.plan.groups[entry.group].destination
  stops = if route.legs.size == 1 {
    "direct"
  } else {
    (route.legs.size - 1).with_noun("stop", "stops")
  }

  "{wording.short_time(app.plan.schedule, destination, route.arrives)} {stops}"
}

fn time_left(closes: Moment?, now: Moment) {
  left = (closes else return ui.label("-", align: :right)) - now
  style = if left < 15m { alarm } else if left < 1h { caution } else { Style {} }
  ui.label(wording.span(left), style, :right)
}

fn detail_panel(title: Str, lines: [Run]) {
  ui.panel(title, height: :fixed(max(lines.size, detail_lines) + 2), () => {
    for line in lines { ui.label(line.text, line.style) }
  })
}
