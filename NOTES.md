# Notes

## Rules that must always hold
1. I'm only told to release a car that's at the front of its lane.
2. The misplaced cars are the fewest that explain the painted order. One late car never makes the
   cars after it count as misplaced.
3. Every car that the line has passed, or that a planner has skipped, stays listed until it's built
   or canceled, even after a restart.
4. A gap is called lost only if the lanes can't repair it, and I'm never told to release a car past
   a slot that they still can.
5. A decision goes to the car that I chose, and once the screen says that it's made, it's saved.
6. A station's notice names every skipped or canceled car, with that station's own part.
7. A scan that repeats its car's last one, or is dated before it and isn't `line`, never changes the
   lanes, the painted order, the gaps or the advice.
8. No decision is saved for a car that the screen had already taken off the list.
9. I'm never told to put a body into a lane that has no room, or a canceled body into any lane.
10. The lane that ENTER names loses no slot, unless the line is on HOLD and the advice says so. It
    never loses the slot that's held for.
11. The screen never says WAIT and HOLD together.
12. The entry advice is about the first body in the Arriving row, and is never stale.
13. While the monitor runs, a better fit alone never changes the lane that ENTER names for a body on
    its way.
14. A lane that was kept for one body has no bearing on the advice for another.
15. Keeping a lane changes nothing in the release advice, gaps, countdowns, notices or logs.
16. Nothing but my own scrolling takes the top of the watch list off my screen, and `a` and `c` never
    act on a car that I couldn't see was chosen.
17. While a line is missing from the log, moving or resending old lines never reorders a lane.
18. ENTER never names a lane that loses a slot while a lane with room would lose none.

## Other rules
- Scans of different cars count in the order of their lines. In the countdowns, a time in the future
  counts as now.
- A scan that's both a repeat and dated too early is listed as a repeat. Any scan of a built car is
  listed as "already built". The age of the last scan, in the header, leaves out those that are ignored.
  It goes by the last line, even if a line above has a later time.
- A scan is believed even if earlier ones were missed, so a lane can be overfull. A body that never
  had a `paint` scan isn't in the painted order, and nor is one that's in repair or taken out.
- If a `line` scan is missed, the body stays in its lane, and its slot shows as skipped, until someone
  adds that scan to the log. Until then, the countdowns allow it a takt.
- A scan of a built car is ignored, as is a line that can't be understood. Both are listed. A scan
  isn't read until its line ends with a line break.
- To undo a wrong `line` scan or a decision, remove its line from the log and restart. A line that's gone
  keeps the line number that it had. It's missing even if it only repeated another that's still there.
  A scan whose time is corrected repeats the line that's gone, so it's ignored until a restart.
- While a line is missing, a new one counts just before the old line below it, or after the one above it if
  that counts later. It comes after any line that's gone from its place.
- A new line that's read together with a missing one that has come back below it counts last, if the log has
  only grown. That doesn't go for a log that was empty and is being written again from its first line.
- While a line is missing, an exact copy of an old line is never a new scan. It's ignored until none is missing.
- The plan and the scans are files in one folder.
- Each id in plan.csv has to be one word, and different from the others.
- A body is missing if a later car is ahead of it, or if it's in repair or taken out. One that's in a
  lane only has a gap if it's stuck.
- One early car skips every slot that it passes, and still counts as one misplaced car.
- A gap is lost if its body can't reach the line on time and ahead of every later car, when bodies leave
  a lane only by its front. "On time" supposes that the line keeps its takt, so if the line stops, a gap
  that couldn't arrive in time may recover.
- Each gap is judged by itself, supposing the best choice of lanes and a repair that ends right now.
  So "can be repaired" isn't a promise. A lost gap recovers if the facts change before it's skipped.
- The next car is due one takt after the latest time of any build. A gap's countdown adds a takt for each
  earlier slot that isn't skipped or canceled. It adds one for an earlier skipped car too, if that can
  be built first: it's in a lane with only earlier or canceled cars in front of it, or it's on the
  conveyor and will arrive before the line runs out of earlier cars. A body in a lane counts as arrived.
- A lost slot takes a takt until it's skipped, so the countdowns after it shorten then.
- While the line is overdue, the later countdowns stand still. But a gap's runs on if the lanes can only
  offer later cars and only later ones are on the conveyor, since the line is then waiting for that gap.
- Before the first `line` scan all countdowns stand still, and no gap is lost for lack of time.
- A hold has no limit but its gap's countdown. So it has none before the line starts, or while that body
  or an earlier one is on the conveyor.
- A `line` scan that's dated in the future stops the countdowns until that time or the next slot's build,
  which is any build below it in the log that moves the line on. Once its time has come, it counts like any
  other, so the next car is then due in a takt. A missed `line` scan that moves the line on ends the stop too,
  so until that time the next car can be due sooner than it was.
- A canceled body at the front of a lane is recommended first, to be taken out (`out`). If it's
  scanned at the line anyway, it counts as built.
- Only a car on the watch list can be skipped or canceled from the screen. The logs are read again
  just before saving, so that goes for a car that left too recently for the screen to show it.
- The 2 s wait starts when the chosen car leaves, even if another list is shown, and starts again if the
  next one leaves too. Another planner's cancel starts it like a scan.
- A resize or a message can push the chosen car out of view, as new rows can. If that happens while
  another list is shown, the wait starts when the watch list comes back.
- A list that was scrolled down keeps its top in view again once it has shown it, for whatever reason.
- The message about a refused key or a closed question stays until the next message.
- A decision that can't get its turn at decisions.log within 2 s isn't saved, and the screen says so.
- If the disk fails once a decision is in the log, it's in force, and the planner who made it is warned
  that a power loss could undo it.
- A notice includes skips that nobody has acknowledged, and marks them. It has the local time, or UTC
  if the machine's zone is unknown.
- While a log can't be read, the screen says that it's out of date, and nothing can be saved. That
  includes one that has gone missing since it had lines.
- A lane's row keeps as many empty places as fit. An overfull one always says "overfull" after its count,
  and asks whether a scan was missed if there's room left.
- A lane can't lose a slot that's lost already, even if that's only for lack of time. Nor does it lose
  one by shortening its countdown, as putting a skipped car behind a later one can.
- The entry advice supposes that the body's lane scan will count, even if its `paint` scan is dated in
  the future.
- The lane that TAKE OUT names counts as the lane to release. The one that WAIT names isn't marked, or
  kept in view.
- A lane is only kept once the screen has shown it, so not while the monitor is catching up on the logs.
- A kept lane outlasts a WAIT, which still names the lane that fits best. If ENTER has to name another
  lane, that one is kept instead.
- A rewritten scans.log leaves a body its kept lane, even while another body is put ahead of it, so long
  as the same `paint` scan is still its last that counts.
- Until Tab is pressed, the lanes that are kept in view can't be scrolled away, even by the mouse or while
  no list is shown. They come back at the next Tab, or when a list appears and takes the arrows.
- To keep a row of the watch list on a short screen, the lanes shrink to one, and then lose their border
  and title. On 80 by 12 that leaves three rows for warnings and messages. A fourth takes the list's row,
  and `a` and `c` then only say that the list is out of view.
- There can be 1 to 1,000 lanes, of 1 to 1,000 bodies each. Speed with thousands of bodies in one lane
  doesn't matter.
