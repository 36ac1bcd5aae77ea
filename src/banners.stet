// The two lines of advice: which lane to release, and which one the next body should enter.
import extra/term_ui as ui
import extra/tui { Style }
import ./app { App }
import ./plan { Slot }
import ./words

pub fn release(app: App) {
  (text, color): (Text, tui.Color) = match app.forecast.advice {
    :release(lane, slot) =>
      ("RELEASE LANE {lane + 1}: {app.car_name(slot)}{release_note(app, slot)}", :green)
    :take_out(lane, slot) =>
      ("TAKE OUT OF LANE {lane + 1}: {app.car_name(slot)} is canceled", :magenta)
    :hold(slot) =>
      ("HOLD for {app.car_name(slot)}, {words.place(app.floor.cars[slot].place)}", :yellow)
    :lanes_empty => ("The lanes are empty", :usual)
  }

  banner(text, Style { color, bold: true, reverse: true })
}

fn release_note(app: App, released: Slot) -> Text {
  var passed = 0
  for slot in app.floor.line_at..released {
    if app.floor.is_open(slot) { passed += 1 }
  }

  var notes = List<Text>()
  if app.floor.is_skipped(released) { notes.push("was skipped") }
  if passed > 0 {
    notes.push("skips {passed.with_noun("lost slot", "lost slots")}")
  }

  if notes.is_empty() { "" } else { ", which {notes.join(" and ")}" }
}

// What needs attention is bold and in a bar, so that it stands out even with no colors.
pub fn entry(app: App) {
  loud = Style { color: :yellow, bold: true, reverse: true }
  match app.forecast.entry {
    :nothing_arriving => banner("Nothing is arriving", Style { dim: true })
    :keep_out(body) =>
      banner("KEEP OUT {app.car_name(body)}: canceled", Style { ..loud, color: :magenta })
    :lanes_full(body) => banner("WAIT with {app.car_name(body)}: every lane is full", loud)
    :enter(lane, body, losses) => {
      text = "ENTER LANE {lane + 1}: {app.car_name(body)}"
      if losses.is_empty() {
        banner(text, Style { color: :cyan })
      } else {
        banner("{text}, which loses {words.slots(losses)}", Style { ..loud, color: :red })
      }
    }
    :wait(lane, body, losses) => {
      reason = "lane {lane + 1} would lose {words.slots(losses)}"
      banner("WAIT with {app.car_name(body)}: {reason}", loud)
    }
  }
}

fn banner(text: Str, style: Style) {
  ui.row(padding: (1, 0), style: style, () => ui.label(text, style: style))
}
