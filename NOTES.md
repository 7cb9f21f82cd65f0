# Notes

## Open questions about the spec
None.

## Rules that must always hold
1. The front is never sent to a place that the leader has already reached, or to one without room
   for every truck. If there's a place that will do, the nearest is recommended. A stop isn't reached
   until a truck is shown at its own distance or beyond, so a leader that's parked just short can still
   be held there.
2. No truck drops out of the head count unless someone removes it, however long it's silent.
3. All positions on the screen are for the same moment, and an estimate never passes for a report.
4. Trucks are never shown as one group across a gap that their radios can't cover, and a split is
   never shown where they can.
5. The front is never told to expect a wait that ends before the last truck is due.
6. What the screen has accepted is in the log, and is still there after a restart.
7. Time that a truck is known to have spent standing never counts toward its driving pace.
8. A truck that really crawls is still shown at its own pace, and the front is told to wait for it. A
   crawl that's too slow for its reports to show counts as a halt.
9. Lifting or replacing a hold never moves a truck forward in that second.
10. A truck falling silent never moves another one forward.
11. A truck that keeps exactly to the planned speeds is estimated where it really is, and is due when
    it really arrives, to within rounding and these two limits. A truck within 200 m of a stop is at it,
    however slow the road. Standing reports go by measured speeds alone, even where the plan is 1 or 2 km/h.
12. With no slow road, every truck drives at its measured pace all the way, or at the route's `speed`
    if it has none, and the slowest sets the pace. Such a screen is as quick as if slow road didn't exist.
13. A move only ever puts the hold at the stop that the question named, and that's further on than the
    old one.
14. Moving the hold never moves a truck forward in that second.
15. Nothing that the coordinator has cancelled is ever saved, alone or as part of another entry. Esc
    always cancels, and each key after it counts as typed, unless together they're just what a terminal
    sends for an arrow or the like. README.md gives that limit.
16. While the display runs, no truck or hold is lost from the log without an alert.
17. The screen never says that a stop has been reached, on an estimate alone, without saying so.

## Other rules
- A stretch of slow road includes its start, and not its end. Its start is before its end, its end is
  on the route, and its speed is from 1 km/h to the route's `speed`. Any other is a bad line.
- The planned speed at a place is that of the last line that covers it: the route's in order, and then
  the log's by time. Lines in the same second all count, in their order. With none, it's `speed`.
- Each screen uses the road as it's known at that screen's moment, even for driving that came earlier.
- A truck's *share* is the planned time between the two reports that its pace is measured from,
  divided by the time that it took. On each piece of road it drives at the middle one of its measured
  pace, the planned speed there, and its share of that. With no pace, it drives at the planned speed.
  That goes for every use of a pace to drive. Standing reports and the alert for 130 km/h go by
  measured speeds alone.
- Speeds are whole metres an hour. So is a share, as the speed that it means on good road, and two that
  round down to the same are equal.
- s asks for a stretch, as three numbers, and logs it for now. The question lists the slow road that
  stands, with neighbouring stretches of the same speed as one, and counts what doesn't fit.
- A pace in brackets is the planned speed where the truck is shown. The route's picture has ≈ in each
  cell that has any slow road, unless a truck or a stop is drawn there.
- An estimate is the last report plus the driving since then. It ends at the route's end, or at a hold.
- When a hold is lifted or replaced, an estimate that it had cut short drives on from where it was
  held, from that second, with the same pace and share. That goes for every hold since the truck's last report,
  and for "as far as its own pace had taken it" below, which is never past a hold that has held the
  truck since, even one that was called later.
- A hold holds nothing back in hindsight if it was void in its last second, which is the one before it
  was lifted or replaced. That includes one that only comes into force in the very second that it ends.
  Nor does a hold keep back a truck that had reported from over 200 m past it, and was outside the
  head count then.
- A silent truck doesn't relay. It's estimated to drive on, but stays behind every counted truck that
  was heard later than it and has been level with it or ahead, whether that one is heard now or not.
  Level means at its last report, or by a report since then from as far as its own pace had taken it.
  It goes no further than where that one is shown, and never behind its own report.
- "As far as" is exact to the metre, even at a hold. So a silent truck that waits at km 30 stays ahead
  of those that report km 29.9.
- An estimate remembers nothing else of having been held back.
- Of trucks in one place, the heard ones are listed first, and then the one that was heard later.
- The coordinator can call a *hold* at the recommended stop, which stays until it's lifted or moved.
- While a hold stands, even a void one, m offers to move it to the nearest stop further on that's ahead
  of the leader and has room for every truck. So it passes over one that's too small or has been reached,
  and the question says so. If there's none, it says why. A move is one line in the log, the usual
  `hold at`, for now.
- "Has reached" is only said of a stop that a counted truck's last report is at or past. Any other "is
  estimated to have" been reached. If only an estimate rules a stop out, that's also said when the advice or m
  finds no stop, and when y is refused for that stop. One that's too small as well is put down to its room.
- If a stop turns out to do while m is saying that none will, it says so, and asks for m again.
- y to a move is refused if the hold has been lifted or replaced since the question, even by one at the
  same stop, or if m would now offer another stop.
- y to a move is also refused if it would put a truck further on (rule 14). That can only happen in the
  second that the hold comes into force, so y works a second later.
- An answer waits up to 2 seconds for another program's lock on the log, and its question stays on the
  screen meanwhile. So Esc still cancels it then, as does n if it takes y, and the keys in between are dropped.
- w takes back only a truck's last report.
- y is refused if the report, the recommended stop or the hold that the question names has changed
  since it was asked. That's checked just before the line is added, and not under the log's lock.
- For standing reports, a hold stands from the second that it's called until, but not including, the
  second that it's lifted or replaced, even while it's void.
- Late, replaced and withdrawn reports count by their times, for halts as for all else.
- A truck that has never reported has no position, but is counted and needs room.
- A gap of exactly the radio range is in range. The convoy is "together" only if every truck is heard.
- The pace setter has the lowest share of the trucks with a measured pace that haven't arrived at the
  hold or the route's end, even by their estimates. A stopped truck's is 0. Of two, it's the one in front.
- For the wait, a stopped truck is taken to set off now at the planned speeds. Any truck behind the
  leader that's stopped, silent or never heard is named as a reason that the wait may be longer,
  unless it has reported from the stop.
- A truck within 200 m of a stop is at it, except for choosing the stop (rule 1). Only its own report
  counts it in at a hold.
- A hold is void while a counted truck's last report is more than 200 m past it, or the head count is
  more than its room. The usual advice then returns, with an alert until the hold is lifted or moved.
- A report doesn't add a truck, or bring a removed one back. It raises an alert until it's stale.
- A call sign that had never been listed or added isn't named as removed. Removing it raises an alert,
  until that line is older than the route's `silence` or the call sign is added. An addition doesn't
  count if a removal in the same second has replaced it.
- Reports that mean over 130 km/h, forwards or backwards, raise an alert, even across a halt, but still
  count until one is withdrawn. A truck's last report is compared with each earlier one, back to the
  newest that's 3 minutes older, and is allowed at least 3 minutes.
- Room is a number of trucks. Reports are typed, or added to the log.
- In the table, a call sign that would crowd out the figures is shortened in its middle, with "…",
  though never to under 7 columns.
- In the close-up, a truck whose call sign doesn't fit is labelled with its row's number. But if any counted
  truck's call sign begins with a digit, in any script, such a label is left out.
- A gap's "✕ out of range" moves aside for a silent truck in the gap, or else shrinks to ✕. It's only left out
  if the gap has no free cell.
- The case of a call sign doesn't matter. Of two entries about the same thing in the same second, the
  later line stands.
- An entry that's dated ahead of the computer's clock counts only once that time comes.
- Times are shown and typed in the computer's time zone. A typed time is within the past 12 hours.
  The end of a wait has its day, unless that's today.
- A distance has at most three decimals, and is at most 40,000 km. No two stops share one.
- A bad line in the log is skipped, with an alert. A bad line in the route stops the program at once.
- The log is the whole record: if it's edited or emptied, the screen follows. While it can't be read,
  the screen carries on from what it had, with an alert, and nothing can be saved.
- The alert for lost entries comes ahead of all but that one, in a replay too. Two lines are the same entry if
  they say the same for the same second, however they're spelled. One that a later line had replaced counts too.
- That alert names the trucks that would be counted, and the hold that would stand, if the lost entries were
  back. So a truck that has been added again, or a hold that another has followed, is no longer named.
- Changing the order of lines, or deleting a repeat, raises no alert, even where that changes which of two
  entries in the same second stands.
- An alert takes at most 8 rows, which is room for about 70 call signs. It ends in "…" if there's more.
- A log that's a pipe, a socket or any device but the null device is refused at the start, with a reason and
  exit status 1. One that turns into such a thing later is a log that can't be read.
- The null device reads as an empty log. Nothing is saved to it: the question stays open, and says why.
