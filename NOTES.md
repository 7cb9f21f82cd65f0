# Notes

## Open questions about the spec
- **Can a silent truck relay?** The spec doesn't say. Its radio may be dead, so it's never counted
  on to bridge a gap.
- **Where is a silent truck?** It's estimated to drive on at its last pace, but never to overtake a
  truck that's still heard. So a silent leader that has broken down is shown too far ahead, until
  someone reports its position or removes it.
- **What happens when the leader reaches the regrouping place?** The place is then no longer ahead
  of the leader, and the advice would move on to the next one just as the front begins to wait. So
  the coordinator can call a *hold* at the recommended place, which stays until it's lifted.
- **What is "room"?** It's a number of trucks, and not a length of road.
- **How do reports arrive?** The coordinator types them, or another program adds them to the log.

## Rules that must always hold
1. The front is never sent to a place that the leader has already reached, or to one without room
   for every truck. If there's a place that will do, the nearest is recommended.
2. No truck drops out of the head count unless someone removes it, however long it's silent.
3. All positions on the screen are for the same moment, and an estimate never passes for a report.
4. Trucks are never shown as one group across a gap that their radios can't cover, and a split is
   never shown where they can.
5. The front is never told to expect a wait that ends before the last truck is due.
6. What the screen has accepted is in the log, and is still there after a restart.
