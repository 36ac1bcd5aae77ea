# Reviews

## 2027-01-08, at 72eed9c
Two bugs, both after scans.log loses a line while the monitor runs. I found none in the kept lanes.

I ran the built program in a terminal, and tried:
- The ticket's six cases, ignored scans on a kept body, two monitors, and the demo shift, in which none
  of 44 bodies had its lane changed.
- Logs that were cut, renamed, sorted, edited, removed or linked, and scans that were repeated, missed or
  dated in the years 0 and 9999.
- A plan with a byte-order mark, CR LF, quoted cells and ids such as `line`, `007` and `車1`. Scans with
  tabs, escape codes, bad UTF-8 and 300,000 characters.
- Two planners deciding at once, keys pressed twice or pasted, the mouse, and screens from 1 by 1 to 300 by 80.
- 100,000 cars: built, shuffled, and nearly all gaps with 1,000 lanes. It started within 1.5 s, and a key
  took under 0.5 s.

### Bugs
Both use the plan K1 to K9 and the default options.

**1. Sorting the log can reverse a lane, so that a car is released from behind another.** Start on this log:

    2027-01-08T01:00:00Z K1 paint
    2027-01-08T01:00:10Z K2 paint
    2027-01-08T01:00:20Z K1 lane 1
    2027-01-08T01:00:30Z K2 lane 1
    2027-01-08T01:00:30Z K2 lane 1
    2027-01-08T01:00:15Z K3 paint

While it runs, do `sort -u -o scans.log scans.log`, which drops the repeat and moves K3's scan up.
- Right: it's still `RELEASE LANE 1: 1 (K1)`, with no gap. K1 enters lane 1 before K2 in both versions of
  the file, and a fresh monitor on either says so. See rules 1, 4 and 7 in NOTES.md, and "A line that's
  gone still counts where it stood".
- Seen: lane 1 is drawn as `2 1`, K1 is `LOST: stuck behind 2`, and the advice is
  `RELEASE LANE 1: 2 (K2), which skips 1 lost slot`. The only warning is that a restart would forget the
  lost lines, though a restart is what puts it right.

It needs no repeat. With `K1 lane 1`, `K2 lane 1` and `K3 lane 2`, delete K2's line, and then move K3's to
the top. Lane 1 is drawn as `2 1`, with the same advice.

**2. Once the log has been rotated, a scan that's sent again moves its body to the back of its lane.** Start on:

    2027-01-08T01:00:20Z K1 lane 1
    2027-01-08T01:00:30Z K2 lane 1

While it runs, empty or rename scans.log. Add `2027-01-08T01:00:40Z K3 lane 2`, and once that shows, add
K1's line again, unchanged, as a scanner that retries would.
- Right: it's still `RELEASE LANE 1: 1 (K1)`, as it is if the log is left whole. By rule 7 a repeat changes
  no lane, and by rule 1 only a front car is released. "Each line counts where it now stands" could be
  read to allow the move, but those two must always hold.
- Seen: lane 1 is drawn as `2 1`, K1 is `LOST: stuck behind 2`, and the advice is
  `RELEASE LANE 1: 2 (K2), which skips 1 lost slot`. No line is listed as ignored, and the warning is as above.

### For the owner to decide
I saw each of these. All but the last follow from README.md or NOTES.md, but could hurt.
1. **A kept lane can lose a slot for nothing** (NOTES.md's second question). With 3 lanes of 2, scan
   `K1 repair`, `K3 lane 1`, `K4 lane 2` and `K2 paint`, and then `K4 out`. It stays at
   `ENTER LANE 1: 2 (K2), which loses slot 2`, while a fresh monitor says `ENTER LANE 2: 2 (K2)`, at no loss.
2. **A body that's due at the lanes is skipped if the line is a second overdue.** With `K1 line` 61 s ago,
   `K2 paint` 200 s ago and `K3 lane 1`, the screen says both `ENTER LANE 2: 2 (K2)` and
   `RELEASE LANE 1: 3 (K3), which skips 1 lost slot`. A break would do the same, and so does a line
   scanner whose clock is an hour slow, which gets no warning.
3. **A missed scan holds up the advice until it's added.** After `K1 paint`, `K2 paint` and `K2 lane 1`, with
   K1's lane scan missed, HOLD and ENTER stay on K1, and later bodies get no lane. After `K1 lane 1`,
   `K2 lane 1` and `K2 line`, the advice is to release K1, which must have left already.
4. **A restart on a cut log forgets the skips that nobody acknowledged,** despite rule 3. After `K1 line` and
   `K3 line`, empty the log and restart. K2 isn't listed, and the new monitor gives no warning.
5. **A body that's sent round leaves the painted order for good.** Paint K1 and K2, and scan `K2 lane 1`,
   `K1 lane 1`, `K2 out` and `K2 lane 1`, as README.md says to. The painted order is just `1`, so such a
   body can never count as misplaced.
6. **A click on the lanes takes the arrows from the list,** if the lanes scroll. With 20 lanes, `K4 line` and
   `K5 lane 15`, click a lane, and press ↓ and `a`. The cursor doesn't move, so K1 is acknowledged, not K2.
