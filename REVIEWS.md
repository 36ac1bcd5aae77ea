# Reviews

## 2027-01-08, at 72eed9c
Two bugs, both after scans.log loses a line while the monitor runs. I found none in the kept lanes.

I ran the built program in a terminal, and tried:
- The ticket's six cases, ignored scans on a kept body, two monitors, and the demo shift, in which none
  of 44 bodies had its lane changed.
- Logs that were cut, renamed, sorted, edited, removed or linked, and scans that were repeated, missed or
  dated in the years 0 and 9999.
- A plan with a byte-order mark, CR LF, quoted cells and ids such as `line`, `007` and `車1`. Scans with
  tabs, escape codes, bad UTF-8 and 300,000 characters.
- Two planners deciding at once, keys pressed twice or pasted, the mouse, and screens from 1 by 1 to 300 by 80.
- 100,000 cars: built, shuffled, and nearly all gaps with 1,000 lanes. It started within 1.5 s, and a key
  took under 0.5 s.

### Bugs
Both use the plan K1 to K9 and the default options.

**1. Sorting the log can reverse a lane, so that a car is released from behind another.** Start on this log:

    2027-01-08T01:00:00Z K1 paint
    2027-01-08T01:00:10Z K2 paint
    2027-01-08T01:00:20Z K1 lane 1
    2027-01-08T01:00:30Z K2 lane 1
    2027-01-08T01:00:30Z K2 lane 1
    2027-01-08T01:00:15Z K3 paint

While it runs, do `sort -u -o scans.log scans.log`, which drops the repeat and moves K3's scan up.
- Right: it's still `RELEASE LANE 1: 1 (K1)`, with no gap. K1 enters lane 1 before K2 in both versions of
  the file, and a fresh monitor on either says so. See rules 1, 4 and 7 in NOTES.md, and "A line that's
  gone still counts where it stood".
- Seen: lane 1 is drawn as `2 1`, K1 is `LOST: stuck behind 2`, and the advice is
  `RELEASE LANE 1: 2 (K2), which skips 1 lost slot`. The only warning is that a restart would forget the
  lost lines, though a restart is what puts it right.

It needs no repeat. With `K1 lane 1`, `K2 lane 1` and `K3 lane 2`, delete K2's line, and then move K3's to
the top. Lane 1 is drawn as `2 1`, with the same advice.

**2. Once the log has been rotated, a scan that's sent again moves its body to the back of its lane.** Start on:

    2027-01-08T01:00:20Z K1 lane 1
    2027-01-08T01:00:30Z K2 lane 1

While it runs, empty or rename scans.log. Add `2027-01-08T01:00:40Z K3 lane 2`, and once that shows, add
K1's line again, unchanged, as a scanner that retries would.
- Right: it's still `RELEASE LANE 1: 1 (K1)`, as it is if the log is left whole. By rule 7 a repeat changes
  no lane, and by rule 1 only a front car is released. "Each line counts where it now stands" could be
  read to allow the move, but those two must always hold.
- Seen: lane 1 is drawn as `2 1`, K1 is `LOST: stuck behind 2`, and the advice is
  `RELEASE LANE 1: 2 (K2), which skips 1 lost slot`. No line is listed as ignored, and the warning is as above.

### For the owner to decide
I saw each of these. All but the last follow from README.md or NOTES.md, but could hurt.
1. **A kept lane can lose a slot for nothing** (NOTES.md's second question). With 3 lanes of 2, scan
   `K1 repair`, `K3 lane 1`, `K4 lane 2` and `K2 paint`, and then `K4 out`. It stays at
   `ENTER LANE 1: 2 (K2), which loses slot 2`, while a fresh monitor says `ENTER LANE 2: 2 (K2)`, at no loss.
2. **A body that's due at the lanes is skipped if the line is a second overdue.** With `K1 line` 61 s ago,
   `K2 paint` 200 s ago and `K3 lane 1`, the screen says both `ENTER LANE 2: 2 (K2)` and
   `RELEASE LANE 1: 3 (K3), which skips 1 lost slot`. A break would do the same, and so does a line
   scanner whose clock is an hour slow, which gets no warning.
3. **A missed scan holds up the advice until it's added.** After `K1 paint`, `K2 paint` and `K2 lane 1`, with
   K1's lane scan missed, HOLD and ENTER stay on K1, and later bodies get no lane. After `K1 lane 1`,
   `K2 lane 1` and `K2 line`, the advice is to release K1, which must have left already.
4. **A restart on a cut log forgets the skips that nobody acknowledged,** despite rule 3. After `K1 line` and
   `K3 line`, empty the log and restart. K2 isn't listed, and the new monitor gives no warning.
5. **A body that's sent round leaves the painted order for good.** Paint K1 and K2, and scan `K2 lane 1`,
   `K1 lane 1`, `K2 out` and `K2 lane 1`, as README.md says to. The painted order is just `1`, so such a
   body can never count as misplaced.
6. **A click on the lanes takes the arrows from the list,** if the lanes scroll. With 20 lanes, `K4 line` and
   `K5 lane 15`, click a lane, and press ↓ and `a`. The cursor doesn't move, so K1 is acknowledged, not K2.

## 2027-01-08, a second review, at 0effe2f
Two more bugs. Neither needs a log to be rewritten. The code hasn't changed since the review above.

I ran the built program in a terminal, and tried what that review hadn't:
- Missed scans that are added late, a batch that's sent twice, a torn line, and CR line endings.
- Watch lists that outgrow the screen, a monitor that nobody touches, the wheel, other keys during a
  question, and `c y s q` typed at once.
- Notices that are out of date, can't be written or are links, a linked folder, a time zone, and undoing a
  decision under two monitors.
- Plans with stray quotes, short, long or empty rows, and Unicode spaces in ids, and one edited while in use.
- The options' limits, a line that has stood for a weekend, and 25 shuffled orders, whose counts of
  misplaced cars matched a slow search.
- A million repeated scans. It started within 0.5 s, a key took under 0.1 s, and memory stayed at 290 MB.

### Bugs
Both use the default options, on 80 by 24.

**1. Adding a missed `line` scan can bring the next slot forward, so that a slot that can be repaired is
skipped.** Here K3 was built without a scan, and K2, which it skipped, was built next. With the plan K1 to
K9, start on these scans, dated that long before now:

    300 s ago   K3 lane 2
    150 s ago   K4 paint
    130 s ago   K1 line
     20 s ago   K5 lane 1
     10 s ago   K2 line

The header says `Next slot 0:49`. Add the missed `K3 line` at the end, with its true time of 70 s ago.
- Right: the next slot stays due when it was, K4 `can be repaired`, and it's `HOLD for 4 (K4), arriving`,
  since K4 is only 30 s away. NOTES.md says of a missed `line` scan, "If its time is before the last
  build's, the next car stays due when it was". See rule 4 too. The program gives this answer if the same
  line stands above K2's.
- Seen: `Next slot -0:10`, though a car was built 10 s ago. K4 is `LOST: can't arrive in time`, and the
  advice is `RELEASE LANE 1: 5 (K5), which skips 1 lost slot`. There's no warning, and a restart says the same.

**2. A monitor that nobody touches can scroll every gap and new skip off its screen, and stay there.** With
the plan K1 to K30, scan `K9 line` and `K10 repair`, and acknowledge the eight skips. Start a second monitor,
as the operator's, and press nothing on it. On the first, skip K10 by `a` and `y`. Then scan `K12 line`,
`K13 repair`, `K17 repair` and `K18 lane 1`.
- Right: the second monitor shows K11 as `SKIPPED, not acknowledged`, and the countdowns for K13 to K17, as
  the first does. SPEC.md has the screen count down to each missing body's slot, and nobody at this one
  chose a car or scrolled away.
- Seen: its eight rows are K2 to K8 and K10, all `skipped, acknowledged`. No gap's countdown is in view, not
  even that of K16, which the line is held for. The counts above the list are right, and it has a scroll bar.
  The rows stay the same after more scans, while K16 is lost and K13 is skipped.

A single monitor can hide new skips too. After `K1 line`, `K3 line` and `a`, build every odd car up to K29.
The acknowledged K2 stays in view, and the six earliest unacknowledged skips go off the top.

### For the owner to decide
I saw each of these, with the plan K1 to K9. The first four follow from README.md or NOTES.md, but could hurt.
1. **A missed lane scan that's added at the end reverses the lane.** After `K1 paint` and `K2 paint`, scan
   `K2 lane 1`, and then add `K1 lane 1`, dated 10 s before that. The lane is drawn as `2 1`, and it's
   `RELEASE LANE 1: 2 (K2), which skips 1 lost slot`, though the times say that K1 is in front. There's no
   warning, and README.md doesn't say where such a line has to go.
2. **So does a batch that's sent twice, if a body has two scans with one time.** Scan `K1 paint` and
   `K1 lane 1` in the same second, and `K2 lane 1` 10 s later. Add all three again, unchanged. The lane and
   the advice are as just above.
3. **A changed plan gets no warning, and new notices name the old parts.** After `K1 line` and `K4 line`,
   change K2's seats in plan.csv, and press `s`. The notice has the present time and the old seats. If the
   folder is a link that's moved to the next plan, `s` saves the old plan's cars and parts in the new folder,
   and the only warning is that a log was rewritten.
4. **A hold can stop the line for several takts, for a body that's still in repair.** Scan `K1 line`, `repair`
   for K2 to K5, and `K6 lane 1`. It's `HOLD for 5 (K5)`, due in 3:59 only because the three lost slots count
   a takt each, though there's nothing to build in them.
5. **A notice that's a link can't be saved.** Link notice-seats.txt to a writable file in a subfolder, and
   press `s`. It says `access is denied`, and saves neither notice. A decisions.log that's linked so is saved.
6. **A restart takes a broken link for an empty log.** Link decisions.log into another folder, scan `K1 line`,
   `K4 line` and `K2 lane 1`, and cancel K2. Rename that folder, as if a share were unmounted. The running
   monitor warns, but a new one says `RELEASE LANE 1: 2 (K2), which was skipped`, with no warning.
7. **A log whose lines end in CR alone is never read.** The screen says `No scans yet` and `Ignored lines: 0`.
