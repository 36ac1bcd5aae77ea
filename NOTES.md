# Notes

## Open questions
- **Does one early car skip every slot that it passes?** Here it does, since the seats and dashboards
  of those slots have to come off the rail first. It still counts as one misplaced car.
- **Which gaps can the lanes "no longer repair"?** Here it's those whose body can't reach the line
  on time and ahead of every later car, if bodies leave a lane only by its front.
- **Where do the plan and the scans come from?** The spec doesn't say, so they're files in one folder.

## Rules that must always hold
1. I'm only told to release a car that's at the front of its lane.
2. The misplaced cars are the fewest that explain the painted order. One late car never makes the
   cars after it count as misplaced.
3. Every car that the line has passed, or that a planner has skipped, stays listed until it's built
   or canceled, even after a restart.
4. A gap is called lost only if the lanes can't repair it, and I'm never told to release a car past
   a slot that they still can.
5. A decision goes to the car that I chose, and once the screen shows it, it's saved.
6. A station's notice names every skipped or canceled car, with that station's own part.
