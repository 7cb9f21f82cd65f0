# Notes

## Open questions about the spec
None.

## Rules that must always hold
1. The front is never sent to a place that the leader has reached, or to one without room for every truck.
   Of those that will do, it's sent to the nearest. A move only ever puts the hold at the stop that its
   question named, which is further on than the old one.
2. No truck drops out of the head count unless someone removes it, however long it's silent. While the display
   runs, no truck or hold is lost from the log without an alert. Reordering lines or deleting a repeat isn't
   a loss, even where that changes which of two entries in the same second stands.
3. All positions on the screen are for the same moment, and an estimate never passes for a report. So the
   screen never says that a stop has been reached, on an estimate alone, without saying so.
4. Trucks are never shown as one group across a gap that their radios can't cover, and a split is never shown
   where they can. README.md gives the close-up's limit.
5. The front is never told to expect a wait that ends before the last truck is due.
6. What the screen has accepted is in the log, and is still there after a restart.
7. Nothing that the coordinator has cancelled is ever saved, alone or as part of another entry. Esc always
   cancels, within the limit that README.md gives.
8. Time that a truck is known to have spent standing never counts toward its pace. But one that really crawls
   is shown at its own pace, and is waited for, unless it's too slow for its reports to show. That's under
   1 km/h with exact reports, and under 2 km/h with reports to the nearest 100 m.
9. Lifting, replacing or moving a hold never moves a truck forward in that second, unless the hold only came
   into force in that very second. Then `y` to a move that would is refused until the next second, but a lifting,
   or another program's line, can make an estimate leap.
10. A truck falling silent never moves another one forward.
11. A truck that keeps exactly to the planned speeds is estimated where it really is, and is due when it really
    arrives, to within rounding and these two limits. A truck within 200 m of a stop is at it, however slow the
    road. Standing reports go by measured speeds alone, even where the plan is 1 or 2 km/h.

## Other rules
### The files
- A distance has at most three decimals, and is at most 40,000 km. No two stops share one.
- A stretch of slow road includes its start, and not its end. Its start is before its end, its end is on the
  route, and its speed is from 1 km/h to the route's `speed`.
- A bad line in the log is skipped, with an alert. A bad line in the route stops the program at once.
- The case of a call sign doesn't matter. Of two entries about the same thing in the same second, the later line
  stands, but those about slow road all count.
- Every entry counts by its own time, even if it comes late. One that's dated ahead of the clock waits for that
  time, with an alert if that's a minute or more away.
- A log that's a pipe, a socket or any device but the null device is refused at the start, with a reason and exit
  status 1. If it turns into one later, or can't be read for another reason, the screen carries on from what it
  had, with an alert. An answer that can't be saved, then or to the null device, leaves its question open.

### Paces
- A pace is measured from a truck's last report back to the newest one that's at least 3 minutes older.
- A report is a *standing report* if that measure gives under 1 km/h, or backwards, or if it's within 200 m of a
  stop where a hold stood at the time. A hold stands from the second that it's called until, but not including,
  the second that it ends, even while it's void.
- A truck whose last report is a standing report is stopped, even after the hold is lifted. If an earlier report
  in the measured time is one, it has no pace yet. The speed in brackets is the planned one where it's shown.
- The planned speed at a place is that of the last line that covers it: the route's in order, and then the log's
  by time. Each screen uses the road as it's known at its moment, even for driving that came earlier.
- A truck's *share* is the planned time between the two reports that its pace is measured from, divided by the
  time that it took. On each piece of road it drives at the middle one of its measured pace, the planned speed
  there, and its share of that speed. With no slow road, that's its measured pace.
- Speeds are whole metres an hour. So is a share, as the speed that it means on good road, and two that round down
  to the same are equal.
- The pace setter has the lowest share of the trucks with a measured pace that haven't arrived at the hold or the
  route's end, even by their estimates. A stopped truck's is 0. Of two, it's the one in front.

### Estimates
- An estimate ends at the route's end, or at a hold in force. It drives on from each hold that has cut it short
  since the truck's last report, from the second that the hold ended, with the same pace and share.
- A hold holds nothing back in hindsight if it wasn't in force in the second before it ended. Nor does it keep back
  a truck that had reported from over 200 m past it, and was outside the head count then.
- Another counted truck *has been level* with a silent one if it was as far at that one's last report, or has since
  reported from as far as that one's pace had taken it. That's exact to the metre, and is never past a hold that has
  held the silent truck since, even one that was called later.
- A silent truck goes no further than where that other is shown, even if it has fallen silent too, and is never
  behind its own report. Nothing else holds it back, so it can follow that one past a third truck.
- Of trucks in one place, the heard ones are listed first, and then the one that was heard later.
- A truck that has never reported has no position, but is counted and needs room.
- A gap is to the nearest heard truck ahead, and one of exactly the radio range is in range.

### Stops and holds
- A truck within 200 m of a stop is at it, though only its own report counts it in at a hold. But for choosing a
  stop, that isn't reached until a truck is shown at its exact distance, so a leader that's parked just short can
  still be held there.
- For the wait, a stopped truck is taken to set off now at the planned speeds.
- If only an estimate rules a stop out, that's said when the advice or `m` finds no stop, and when `y` is refused
  for that stop. One that's too small as well is put down to its room.
- `m` can move a void hold too. A move is one line in the log, the usual `hold at`. If a stop turns out to do while
  `m` is saying that none will, it says so, and asks for `m` again.
- `y` to a move is refused if the hold has been lifted or replaced since the question, even by one at the same stop.

### Questions
- Times are shown and typed in the computer's time zone. A typed time is within the past 12 hours. The end of a wait
  has its day, unless that's today.
- `s` logs a stretch for now. Its question lists the slow road that stands, with neighbouring stretches of the same
  speed as one, and counts what doesn't fit.
- An answer waits up to 2 seconds for another program's lock on the log, and its question stays on the screen. Esc
  still cancels it then, as does `n` if it takes `y`, and the keys in between are dropped.

### Alerts
- The alerts come in this order: an unreadable log, lost entries, a void hold, a silent leader, an impossible speed,
  a wrong removal, an unknown call sign, entries dated ahead, skipped lines and an unfinished last line. Each takes
  at most 8 rows, and ends in "…" if there's more.
- For lost entries, in a replay too, two lines are the same if they say the same for the same second, however they're
  spelled. One that a later line had replaced counts too. The alert names the trucks that would be counted, and the
  hold that would stand, if the entries were back.
- Reports that mean over 130 km/h, forwards or backwards, raise an alert, even across a halt, but count until one is
  withdrawn. A truck's last report is compared with each earlier one, back to the newest that's 3 minutes older, and
  is allowed at least 3 minutes.
- A report doesn't add a truck, or bring a removed one back. It raises an alert until it's older than `silence`.
- Removing a call sign that had never been listed or added raises an alert, until that line is older than `silence`
  or the call sign is added. An addition doesn't count if a removal in the same second has replaced it.

### The screen
- The pictures are left out on a screen of under 21 rows. The route's has ≈ in each cell with any slow road, unless a
  truck or a stop is drawn there.
- In the table, a call sign that would crowd out the figures is shortened in its middle, with "…", though never to
  under 7 columns.
- In the close-up, a truck whose call sign doesn't fit is labelled with its row's number, unless any counted truck's
  call sign begins with a digit, in any script.
- A link is yellow once it's over three quarters of the range. A gap's "✕ out of range" moves aside for a silent truck,
  or else shrinks to ✕.
