// Lays out the parts of the screen, and takes the keys that work in all of them.
import extra/term_ui as ui
import extra/tui { Style }
import ./app { App }
import ./banners
import ./diagram
import ./lists
import ./screen { Screen }
import ./status
import ./watch_list

// A shorter screen leaves out the painted order, so that the lists still have room.
const rows_for_everything = 20

// The tabs and a list's heading.
const rows_above_list = 2

// This runs several times for each key or timer, so what has to happen once belongs in a handler.
// But no handler fires when the rows, their room or the focus change. So the choice, the question
// and `has_tabbed_to_lanes` are put right on every run, in ways that do nothing the second time.
pub fn show(app: App, edit screen: Screen) {
  watch_list.follow_changes(app, edit screen)
  ui.with_size((_, rows) => {
    status.header(app)
    banners.release(app)
    banners.entry(app)
    diagrams_and_lists(app, edit screen, rows)
    status.warnings(app, screen)
    status.outcome_line(edit screen)
    ui.row(() => {
      ui.key_help()
      ui.spacer()
      ui.label("↑↓ car  ←→ list", style: Style { dim: true })
    })
  })

  save_help = if screen.are_notices_current { "save notices" } else { "save NEW notices" }
  if ui.is_pressed(:char('s'), help: save_help) { screen.request = :save_notices }
  if ui.is_pressed(:char('q'), help: "quit") { ui.quit() }
  if screen.confirming is some(ruling) { watch_list.confirm(app, edit screen, ruling) }
}

// These share the rows that the advice and the messages leave. The lanes give way, so that a list
// can show one of its own.
fn diagrams_and_lists(app: App, edit screen: Screen, screen_rows: Size) {
  ui.with_size((columns, rows) => {
    shows_painted = screen_rows >= rows_for_everything
    room = rows - rows_above_list - if shows_painted { diagram.painted_order_rows } else { 0 }
    layout = diagram.LaneLayout.new(columns, room - 1, max_lanes: screen_rows / 4)
    follow_tab_key(edit screen, lanes_scroll: app.floor.lanes.size > layout.lane_rows)
    diagram.lanes(app, layout, screen.has_tabbed_to_lanes)
    if shows_painted { diagram.painted_order(app, columns) }
    tabbed_lists(app, edit screen, room: max(room - layout.height(app.floor.lanes.size), 0))
  })
}

// The focus alone doesn't tell whether Tab was pressed, since the lanes get it while there's no
// list.
fn follow_tab_key(edit screen: Screen, lanes_scroll: Bool) {
  if not lanes_scroll { screen.has_tabbed_to_lanes = false }
  if screen.confirming is not none { return }

  are_lanes_focused = ui.has_focus("lanes")
  if ui.has_changed("lanes' focus", "{are_lanes_focused}") and not are_lanes_focused {
    screen.has_tabbed_to_lanes = false
  }

  ui.intercept_keys(event => {
    if event is :key(:tab, _) { screen.has_tabbed_to_lanes = not screen.has_tabbed_to_lanes }
    false
  })
}

fn tabbed_lists(app: App, edit screen: Screen, room: Size) {
  skipped = app.forecast.watch_list.count(row => row.gap is none)
  watched = "Gaps: {app.forecast.watch_list.size - skipped}, skipped: {skipped}"
  misplaced = "Misplaced: {app.misplaced.size} of {app.floor.painted.size}"
  ignored = "Ignored lines: {app.ignored_lines.size}"
  ui.tabs("tabs", [watched, misplaced, ignored], edit screen.tab, takes_focus: false)
  match screen.tab {
    0 => watch_list.show(app, edit screen, room)
    1 => lists.misplaced(app, edit screen.misplaced_row)
    else => lists.ignored_lines(app)
  }
}
