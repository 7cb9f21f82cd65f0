# Notes

## Open questions about the spec
- **Can a silent truck relay?** The spec doesn't say. Its radio may be dead, so it's never counted
  on to bridge a gap.
- **Where is a silent truck?** It's estimated to drive on at its last pace, but never to overtake a
  truck that's still heard. So a silent leader that has broken down is shown too far ahead, until
  someone reports its position or removes it.
- **What happens when the leader reaches the regrouping place?** The place is then no longer ahead
  of the leader, and the advice would move on to the next one just as the front begins to wait. So
  the coordinator can call a *hold* at the recommended place, which stays until it's lifted.
- **What is "room"?** It's a number of trucks, and not a length of road.
- **How do reports arrive?** The coordinator types them, or another program adds them to the log.

## Rules that must always hold
1. The front is never sent to a place that the leader has already reached, or to one without room
   for every truck. If there's a place that will do, the nearest is recommended.
2. No truck drops out of the head count unless someone removes it, however long it's silent.
3. All positions on the screen are for the same moment, and an estimate never passes for a report.
4. Trucks are never shown as one group across a gap that their radios can't cover, and a split is
   never shown where they can.
5. The front is never told to expect a wait that ends before the last truck is due.
6. What the screen has accepted is in the log, and is still there after a restart.

## Other rules
- An estimate is the last report plus the pace since then. It ends at the route's end, or at a hold.
- A pace is measured from the last report back to the newest one that's at least 3 minutes older.
  Under 1 km/h, or backwards, is stopped.
- A truck that has never reported has no position, but is counted and needs room.
- A gap of exactly the radio range is in range. The convoy is "together" only if every truck is heard.
- The pace setter is the slowest truck with a measured pace that hasn't arrived. Of two, it's the one
  in front.
- For the wait, a stopped truck is taken to set off now at the planned speed. Any truck behind the
  leader that's stopped, silent or never heard is named as a reason that the wait may be longer.
- A truck within 200 m of a stop is at it. Only its own report counts it in at a hold.
- A hold is void while a counted truck's last report is more than 200 m past it, or the head count is
  more than its room. The usual advice then returns, with an alert until the hold is lifted.
- A report doesn't add a truck, or bring a removed one back. It raises an alert until it's stale.
- A pace over 130 km/h raises an alert, but the reports still count until one is withdrawn.
- The case of a call sign doesn't matter. Of two entries about the same thing in the same second, the
  later line stands.
- An entry that's dated ahead of the computer's clock counts only once that time comes.
- Times are shown and typed in the computer's time zone. A typed time is within the past 12 hours.
- A distance has at most three decimals, and is at most 40,000 km. No two stops share one.
- A bad line in the log is skipped, with an alert. A bad line in the route stops the program at once.
- The log is the whole record: if it's edited or emptied, the screen follows. While it can't be read,
  the screen carries on from what it had, with an alert, and nothing can be saved.
