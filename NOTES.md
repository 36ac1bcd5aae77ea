# Notes

## Rules that must always hold
1. I'm only told to release a car that's at the front of its lane.
2. The misplaced cars are the fewest that explain the painted order. One late car never makes the
   cars after it count as misplaced.
3. Every car that the line has passed, or that a planner has skipped, stays listed until it's built
   or canceled, even after a restart.
4. A gap is called lost only if the lanes can't repair it, and I'm never told to release a car past
   a slot that they still can.
5. Nothing but my own scrolling takes the top of the watch list off my screen. A decision only goes to the
   car that I could see was chosen, and never to one that the screen had already taken off the list. Once
   the screen says that it's made, it's saved.
6. A station's notice names every skipped or canceled car, with that station's own part.
7. A scan that repeats its car's last one, or is dated before it and isn't `line`, never changes the
   lanes, the painted order, the gaps or the advice. While a line is missing from the log, moving or
   resending old lines never reorders a lane.
8. The entry advice is about the first body in the Arriving row, and is never stale. It never sends a body
   into a lane that has no room, or a canceled body into any lane, and it never says WAIT during a HOLD.
9. ENTER only names a lane that loses a slot if the line is on HOLD and every lane with room would lose
   one, and then it says so. It never loses the slot that's held for.
10. While the monitor runs, a better fit alone never changes the lane that ENTER names for a body on its
    way. That kept lane has no bearing on anything but the entry advice for that body.

## Other rules
These are the ones that neither SPEC.md nor README.md gives.

### The plan and the scans
- Each id in plan.csv has to be one word, and different from the others.
- A scan is believed even if earlier ones were missed, so a lane can be overfull. Speed with thousands of
  bodies in one lane doesn't matter.
- If a `line` scan is missed, the body stays in its lane, and its slot shows as skipped, until someone
  adds that scan to the log. Until then, the countdowns allow it a takt.
- A canceled body that's scanned at the line anyway counts as built.
- A scan that's both a repeat and dated too early is listed as a repeat. Any scan of a built car is
  listed as "already built".
- The header's age of the last scan goes by the last line that counted, even if one above has a later time.
  The warning of a scan from the future names the first such line that counted.

### Rewritten logs
- To undo a wrong `line` scan or a decision, remove its line from the log and restart.
- A missing line keeps the number that it had. It's missing even if it only repeated another that's still
  there. A scan whose time is corrected repeats the missing line, so it's ignored until a restart.
- While a line is missing, a new one counts just before the old line below it, or after the one above it if
  that counts later. It comes after any line that's gone from its place. But if the log has only grown, the
  new line counts last, unless the log was empty and is being written again from its first line.
- While a log can't be read, the screen says that it's out of date, and nothing can be saved. That
  includes one that has been removed since it had lines.

### Gaps and countdowns
- A body that's in a lane only has a gap if it's stuck.
- One early car skips every slot that it passes, and still counts as one misplaced car.
- A lost gap recovers if the facts change before it's skipped. "On time" supposes that the line keeps its
  takt, so if the line stops, a gap that couldn't arrive in time may recover.
- An earlier skipped car is back in time to go first if it's in a lane with only earlier or canceled cars in
  front of it, or if it's on the conveyor and will arrive before the line runs out of earlier cars. A body
  in a lane counts as arrived.
- A lost slot takes a takt until it's skipped, so the countdowns after it shorten then.
- While the line is overdue, the later countdowns stand still. But a gap's runs on if the lanes can only
  offer later cars and only later ones are on the conveyor, since the line is then waiting for that gap.
- Before the first `line` scan all countdowns stand still, and no gap is lost for lack of time.
- In the countdowns, a time in the future counts as now. So a `line` scan from the future stops them until
  that time, or until a build below it in the log moves the line on. Once its time has come, it counts like
  any other, so the next car is then due in a takt.

### The entry advice
- A lane can't lose a slot that's lost already, even if that's only for lack of time. Nor does it lose
  one by shortening its countdown, as putting a skipped car behind a later one can.
- The advice supposes that the body's lane scan will count, even if its `paint` scan is dated in the future.
- A lane that only WAIT has named isn't kept. A kept lane outlasts a WAIT, which still names the lane that
  fits best.
- A rewritten scans.log leaves a body its kept lane, even while another body is put ahead of it, so long
  as the same `paint` scan is still its last that counts.

### The chosen car
- A watch list that shows its first row keeps showing it until the planner scrolls, even if it had been
  scrolled before. One that's scrolled down follows the chosen car.
- If new rows, a resize or a message would push the chosen car out of a list that isn't scrolled, the first
  row is chosen, with the 2 s wait. If another list is shown then, the wait starts when this one comes back.
- When the chosen car leaves the list, the wait starts even if another list is shown, and starts again if
  the next one leaves too. Another planner's cancel starts it like a scan.
- An open question stays about its own car. If that car leaves the list, the question closes, the screen
  says why, and nothing is saved.
- The message about a refused key or a closed question stays until the next message.

### Saving
- The logs are read again just before saving, so nothing is decided for a car that left the watch list too
  recently for the screen to show it.
- A decision that can't get its turn at decisions.log within 2 s isn't saved, and the screen says so.
- If the disk fails once a decision is in the log, it's in force, and the planner who made it is warned
  that a power loss could undo it.
- A notice includes skips that nobody has acknowledged, and marks them. It has the local time, or UTC
  if the machine's zone is unknown.

### The screen
- A lane that's too long for its row keeps as many empty places as fit. If it's still too long, it shows as
  many front bodies as fit, `…`, its last body and its count. An overfull one always says "overfull" after
  its count, and asks whether a scan was missed if there's room left.
- The lanes to release and to enter both stay in view if they fit together. Otherwise the lane to release
  does, or the lane to enter if there's none to release. The lane that TAKE OUT names counts as the lane to
  release. The one that WAIT names isn't marked, or kept in view.
- Until Tab is pressed, those lanes can't be scrolled away, even by the mouse or while no list is shown.
  They come back at the next Tab, or when a list appears and takes the arrows.
- A screen of fewer than 20 rows leaves out the painted order.
- To keep a row of the watch list on a short screen, the lanes shrink to one, and then lose their border
  and title. On 80 by 12 that leaves three rows for warnings and messages. A fourth takes the list's row,
  and `a` and `c` then only say that the list is out of view.
