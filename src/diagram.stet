// The pictures of the holding lanes and the painted order. A body is drawn as the number of its
// slot, and moves to the left.
import extra/term_ui as ui
import extra/tui { Run, Style }
import ./app { App }
import ./floor { Lane }
import ./plan { Slot, slot_number }

const faint = Style { dim: true }
const warning = Style { color: :red }
const label_width = 11
const border_rows = 2
pub const painted_order_rows = border_rows + 1

pub data LaneLayout { columns: Size, lane_rows: Size, has_border: Bool }

// To fit in `rows`, the lanes shrink to one, above the Arriving row, and then lose their border.
pub fn LaneLayout.new(columns: Size, rows: Int, max_lanes: Size) -> LaneLayout {
  room = rows - border_rows - 1
  LaneLayout { columns, lane_rows: max(min(room, max_lanes), 1), has_border: room >= 1 }
}

pub fn LaneLayout.height(self, lane_count: Size) -> Int {
  min(lane_count, @lane_rows) + 1 + if @has_border { border_rows } else { 0 }
}

pub fn lanes(app: App, layout: LaneLayout, is_browsing: Bool) {
  if not layout.has_border { return lane_list(app, layout, is_browsing) }

  title = "Holding lanes, front at left (* skipped, x canceled)"
  ui.panel(title, height: :fit, () => lane_list(app, layout, is_browsing))
}

// The lanes that the advice names are kept in view, unless the planner is browsing.
fn lane_list(app: App, layout: LaneLayout, is_browsing: Bool) {
  rows = min(app.floor.lanes.size, layout.lane_rows)
  scrolls = rows < app.floor.lanes.size
  width = layout.columns - 3  // less the borders, and the column that's kept for a scroll bar
  keep_in_view(if is_browsing { none } else { lanes_to_show(app, rows) })
  ui.scroll_list(
    "lanes",
    app.floor.lanes.size,
    takes_focus: scrolls,
    height: :fixed(rows),
    lane => { ui.styled_text(lane_row(app, lane, width), wraps: false) },
  )

  ui.styled_text(conveyor_row(app), wraps: false)
}

// This asks only once for each view of the lanes. A list that has grown never gets to fill its new
// rows if it's told to scroll in every pass.
fn keep_in_view(wanted: (Lane, Lane)?) {
  (first, end) = ui.visible_items("lanes")
  (top, bottom) = wanted else (first, first)
  is_new = ui.has_changed("lanes in view", "{first} {end} {top} {bottom}")
  if is_new and (top < first or bottom >= end) { ui.scroll_to("lanes", top) }
}

fn lane_to_release(app: App) -> Lane? {
  if app.forecast.advice is :release(lane, _) | :take_out(lane, _) { lane } else { none }
}

fn lane_to_enter(app: App) -> Lane? {
  if app.forecast.entry is :enter(lane, _, _) { lane } else { none }
}

// The first and last lanes to keep in view. The lane to release wins if both don't fit.
fn lanes_to_show(app: App, rows: Size) -> (Lane, Lane)? {
  needed = try (lane_to_release(app) else lane_to_enter(app))
  wanted = lane_to_enter(app) else needed
  (top, bottom) = (min(needed, wanted), max(needed, wanted))
  if bottom - top < rows { (top, bottom) } else { (needed, needed) }
}

fn lane_row(app: App, lane: Lane, width: Int) -> List<Run> {
  bodies = app.floor.lanes[lane]
  is_overfull = bodies.size > app.plant.depth
  start: List<Run> = [lane_label(app, lane), Run { text: "│", style: faint }]
  var end: List<Run> = [Run { text: " │ {bodies.size}/{app.plant.depth}", style: faint }]
  if is_overfull { end.push(Run { text: " overfull", style: warning }) }
  if lane_to_enter(app) == lane {
    end.push(Run { text: " ← enter", style: Style { color: :cyan, bold: true } })
  }

  runs = start + places(app, bodies, width - width_of(start + end)) + end
  hint = Run { text: ": was a scan missed?", style: warning }
  if is_overfull and width_of(runs + [hint]) <= width { runs + [hint] } else { runs }
}

fn width_of(runs: [Run]) -> Int { runs.sum(run => run.text.char_count()) }

// To fit, it drops empty places, and then the bodies just in front of the last.
fn places(app: App, bodies: [Slot], width: Int) -> List<Run> {
  empty = Run { text: " {"·".pad_start(number_width(app) + 1)} ", style: faint }
  place_width = width_of([empty])
  room = max(width / place_width, 1)
  if bodies.size <= room {
    empties = max(min(app.plant.depth, room) - bodies.size, 0)
    return bodies.flat_map(slot => body(app, slot)) + List.filled(empties, empty)
  }

  ellipsis = Run { text: " …" }
  front = bodies[..max((width - width_of([ellipsis])) / place_width - 1, 0)]
  front.flat_map(slot => body(app, slot)) + [ellipsis] + body(app, bodies[bodies.size - 1])
}

fn lane_label(app: App, lane: Lane) -> Run {
  is_chosen = lane_to_release(app) == lane
  text = "{if is_chosen { "◀" } else { " " }} {"Lane {lane + 1}".pad_end(label_width - 2)}"
  Run { text, style: if is_chosen { Style { color: :green, bold: true } } else { Style {} } }
}

// No screen is wide enough for more.
const most_bodies_in_a_row = 200

fn conveyor_row(app: App) -> List<Run> {
  var runs: List<Run> = [Run { text: "  Arriving".pad_end(label_width + 1) }]
  for slot in app.floor.conveyor.first_items(most_bodies_in_a_row) { runs.append(body(app, slot)) }
  runs
}

fn number_width(app: App) -> Size { "{app.plan.cars.size}".size }

// Each color has a mark too, for a screen that has no colors.
fn body(app: App, slot: Slot) -> List<Run> {
  (mark, color): (Str, tui.Color) = if app.floor.cars[slot].is_canceled {
    ("x", :magenta)
  } else if app.floor.is_skipped(slot) {
    ("*", :yellow)
  } else {
    (" ", :cyan)
  }

  number = "{slot_number(slot)}".pad_start(number_width(app) + 1)
  [Run { text: " " }, Run { text: "{number}{mark}", style: Style { color, reverse: true } }]
}

// Shows as many of the latest painted cars as there's room for.
pub fn painted_order(app: App, columns: Size) {
  ui.panel("Painted order, newest at right (< late, > early)", height: :fit, () => {
    room = max(columns - 4, 0) / (number_width(app) + 2)
    var runs: List<Run> = [Run { text: " " }]
    for slot in app.floor.painted.last_items(room) {
      number = "{slot_number(slot)}"
      (text, style) = match app.misplaced.last_where(car => car.slot == slot)?.timing {
        some(:late) => ("<{number}", Style { color: :red, bold: true })
        some(:early) => ("{number}>", Style { color: :yellow, bold: true })
        none => (number, Style {})
      }

      runs.push(Run { text: "{text} ", style })
    }

    ui.styled_text(runs, wraps: false)
  })
}
