# Keeping the Convoy Together

A full-screen terminal display for a relief convoy's coordinator. From the trucks' scattered distance
reports, it shows their order, the column's length, the groups that can still relay messages and the
truck that sets the pace. It recommends where to regroup, and estimates how long the front will wait.

```
 Port Amal to Keshi Camp               ~ ○ estimate  REPLAY PAUSED Tue 06:35:00
  SPLIT INTO 2 GROUPS  7 trucks. Radios reach 3 km.
 The column is ~5.9 km long. Echo sets the pace, at 17 km/h.

 ──────────◇────○○───○○─×────────◆─────────────×────────×────────────◇┤ 64 km
     Customs (12)         Old Quarry (10) Shrine (4)          Keshi Camp (40)

 Golf 6    Echo                                     Delta 3    Bravo Alpha
 ○━━━━○━━━━○············ ✕ out of range ············○━━━━━○━━━━○━━━━━○▶

 Regroup at Old Quarry, km 30.0, with room for 10.
 Alpha gets there in ~21 min, and waits ~35 min for Golf, until ~07:30.

   # Truck   Group    Position   Gap ahead       Pace  Reported         Ago
   1 Alpha   1        ~19.9 km                30 km/h   19.1 km       1 min
   …
   5 Echo    2        ~14.9 km   ✕ ~3.7 km  » 17 km/h   14.3 km       2 min
```

## Running it

    stet release                                             # builds out/main
    out/main examples/pass.route examples/pass.log --replay  # watch a three-hour journey
    out/main examples/pass.route today.log                   # follow one of your own

It fits a terminal of 80 by 24. A replay runs at a minute each second, and changes nothing.

| Key | What it does |
|-|-|
| Up, Down | Select a truck |
| r, Enter or a number | Type its report: `12.5` for kilometres from the start, or `12.5 09:41` if it's late |
| w | Withdraw its last report |
| h | Hold the front at the recommended stop, or lift the hold |
| m | While a hold stands, move it on to the next stop |
| s | Say where the road is slow: `12 18 12` for km 12 to 18 at 12 km/h |
| x, a | Remove the truck from the head count, or add one |
| Space, Left, Right | In a replay: pause, or skip five minutes |
| ?, q | Explain the marks, or quit |
| Esc | Cancel the question that's open |

Each key after Esc counts as typed, however soon it comes, so there are no Alt shortcuts. There's one limit.
A terminal sends an arrow as Esc, `[` or `O`, and a letter, and its other special keys and its replies in
much the same way. If a key is read within 50 ms of Esc, and begins what turns out to be a whole such sequence,
it's taken as that, and nothing is cancelled. So Esc, `[` and `B` at once are Down. No key that begins one does
anything on the main screen, so you needn't ever type it after Esc.

## The route
`length`, `radio` and `trucks` are required. `speed` is the planned speed wherever the road isn't
slow, and `silence` is how old a truck's last report may be before it counts as silent. Their defaults
are below. A call sign is one word, and a stop's `room` is a number of trucks.

    route Port Amal to Keshi Camp
    length 64 km
    radio 3 km
    speed 30 km/h
    silence 10 min
    trucks Alpha Bravo Charlie
    stop 22 km room 2 Ford
    stop 30 km room 10 Old Quarry
    slow from 12 km to 18 km at 12 km/h

## The log
What you type is added to the log, so a restart carries on where you were. A radio gateway or a second
copy of the display can add lines too, in any order of time, and they appear within a second. In both
files, a line that begins with # is a comment.

    2027-01-05T06:10:00Z Alpha 7.5 km
    2027-01-05T06:12:00Z Bravo 61 km
    2027-01-05T06:12:00Z Bravo withdrawn
    2027-01-05T06:15:00Z Charlie removed
    2027-01-05T06:20:00Z Delta added
    2027-01-05T06:44:00Z hold at 30 km
    2027-01-05T07:40:00Z hold lifted
    2027-01-05T07:45:00Z slow from 33 km to 35.5 km at 8 km/h

`withdrawn` takes back the report that has the same time. `w` only takes back a truck's last report. To
withdraw an older one, find its line in the log, and add a line with the same time and call sign and
the word `withdrawn`, as for Bravo above.

**A gateway has to append,** as the shell's `>>` does. With `>` it writes over what others have added. Don't
rotate the log during a journey either, since it's the only record. The screen follows the log whatever
happens to it, but raises an alert if an entry that it has read or saved is no longer there:

     ! 6 entries have gone from the log. The hold at Well is lost. 1 truck has left the head count: Charlie.

That stays until they're all back, in any order, or you restart. Deleting a comment, a bad line or a repeat
loses nothing. Correcting a line in place does lose the old entry, so add a new line instead.

The log has to be an ordinary file, or `/dev/null`, which is empty and saves nothing. A named pipe or any other
device is refused at the start. If the log turns into one later, an alert says that it can't be read.

## Moving a hold
If the place where you've held the front is no good, `m` moves the hold on to the next stop. It asks
first, as in "Move the hold from Well to Quarry?", and `y` adds one line to the log: the usual `hold at
30 km`. Press `m` again to go further. A truck whose estimate was waiting at the hold drives on from there.
One that had reported from the hold is shown as stopped until it reports that it has moved.

- It passes over a stop that hasn't room for every truck, or that the leader has reached, and the question
  says so. If no stop further on will do, it says why and adds nothing. A void hold can be moved too.
- The leader "has reached" a stop only if a counted truck's last report is at it or past it. Otherwise it "is
  estimated to have reached" it. The advice says the same, if only an estimate leaves no place to regroup.
- `y` is refused if someone has lifted or replaced the hold since you were asked, or if `m` would now
  offer another stop.
- No truck moves forward in the second of a move. If one would, which can happen in the very second that
  the hold comes into force, `y` is refused. Press it again a second later.

## Paces and halts
A pace is measured from a truck's last report back to the newest one that's at least 3 minutes older,
but never across a known halt. A report is a *standing report* if that measure gives under 1 km/h, or
backwards, or if it's within 200 m of a stop where a hold stood at the time.

- A truck whose last report is a standing report is stopped, even after the hold is lifted.
- If the report that its pace would be measured from is a standing report, or one since then is, its
  pace isn't known yet. It drives at the planned speeds, and can't set the pace. The one for where it's
  shown is in brackets.
- Every other pace is as measured, however slow. So a halt that leaves no standing report still reads
  as slow driving.
- A crawl that's too slow for its reports to show counts as a halt. With exact reports, the limit is
  1 km/h. With reports to the nearest 100 m it's 2 km/h, and a slower truck may be shown by turns as
  stopped and at the planned speed.

## Slow road
The route can have any number of `slow` lines, and `s` adds one to the log on the way. A stretch includes
its start and not its end, has to end on the route, and has a speed from 1 km/h to the route's `speed`.
The route's picture draws it as ≈, and `s` lists the slow road that stands.

The *planned speed* at a place is that of the last line that covers it: the route's in order, and then
the log's by time. With none, it's `speed`, so giving that speed clears a stretch, or part of one. Each
screen uses the road as it's known at that moment, even for earlier driving, so estimates may jump when
a line comes into force.

A truck's *share* is the planned time between the two reports that its pace is measured from, divided
by the time that it took. The lowest share sets the pace, and a stopped truck's is 0. The screen still
gives the measured pace. On each piece of road, a truck is taken to drive at the middle one of its
measured pace, the planned speed there, and its share of that speed.

Say that `speed` is 30 km/h, km 12 to 18 is slow at 12 km/h, and there's a stop at km 20. Each of these
trucks has reported at 07:55 and at 08:00.

| Reports | Pace | Share | On the climb | On good road | Due at km 20 |
|-|-|-|-|-|-|
| km 16, 17 | 12 km/h | 1 | 12, of 12, 12 and 12 | 30, of 12, 30 and 30 | 5 + 4 = 9 min |
| km 13, 13.5 | 6 km/h | 0.5 | 6, of 6, 12 and 6 | 15, of 6, 30 and 15 | 45 + 8 = 53 min |
| km 9, 10.5 | 18 km/h | 0.6 | 12, of 18, 12 and 7.2 | 18, of 18, 30 and 18 | 5 + 30 + 7 = 42 min |

So the second sets the pace, and the first waits 44 minutes for it. Without the second, it would be the
third that sets the pace, though the first is slower for now.

There are two limits on very slow road:

- A truck within 200 m of a stop is at it, however slow the road. So it's due 24 seconds early at
  30 km/h, but 12 minutes early at 1 km/h.
- Standing reports go by measured speeds alone, even where the plan is 1 or 2 km/h. So a truck that
  keeps to such a plan can read as stopped if its reports are rounded, and then sets the pace.

## Estimates
An estimate is the last report plus the driving since then. It waits at a hold, and drives on from there
when that's lifted or replaced. A silent truck also stays behind each truck that was heard later than
it and has been level with it or ahead, even if that one has fallen silent too.

An estimate remembers nothing else of having been held back, so:

- It can still jump forward when a hold turns void, or when the truck ahead is removed.
- A silent truck can follow the one that holds it back past a third truck.

## What's proved
These hold for any route and any log entries. They're about what the program works out and saves, and
they all leave three things to tests:

- reading the two files, and noticing that the log has changed;
- putting the answers on the screen, in words and pictures, and keeping it up to date;
- what each key does, and that the question on the screen is the one that gets answered.

Nor is it proved that the program never panics or hangs. These are the rules that are proved:

- **Entries.** One that fits the route takes effect for its own time, and changes nothing else. One
  that doesn't fit changes nothing.
- **Head count.** A truck is counted just if it was listed or added, and hasn't been removed since.
  Neither time nor any other entry takes it out. Each counted truck is in the column exactly once,
  silent or not, and no other truck is.
- **Removals.** The trucks that are listed as removed are just those that have been counted, and aren't
  now. Any other call sign that's removed is picked out for an alert, until that line is older than
  `silence` or it's added.
- **One moment.** Each update works the whole situation out afresh, from the log as it was last read,
  for the clock's second or the replay's.
- **Order.** The trucks are in order of their positions for one moment, and the length runs from the
  first to the last. A position is flagged as an estimate just if it wasn't reported for that moment.
- **The planned speed** at each place is that of the last line that covers it, of those known at the
  screen's moment.
- **Driving.** A share is the planned time between a pace's two reports, over the time taken. On each
  piece, a truck drives at the middle one of the three speeds, or at the planned speed if it has no pace
  or its share is 1. Speeds are rounded to a metre an hour, and each piece's time to a microsecond. With
  no slow road, the share is the measured pace, and the truck does that all the way. That a real truck
  which keeps to the plan is shown where it is, and is due when it arrives, is only tested.
- **Estimates.** A heard truck is at its last report plus that driving since then, though it's not driven
  past the route's end or a hold in force. If an earlier hold had cut that short, and wasn't void in
  its last second, it has driven on from where it was held since that hold ended. A truck is silent
  just when its last report is too old.
- **Silence.** A silent truck drives on in the same way, but doesn't pass a truck that was heard later and
  has been level with it or ahead. That's judged at the silent truck's last report, and at each of the
  other's reports since. Nothing else holds it back, and it's never behind its own report. Of trucks in
  one place, it's listed behind those that are heard or were heard later.
- **Halts.** A truck is stopped, at the place that it reported, just when its last report is a standing
  report. No pace is measured from or across one, and every other is as measured, however slow.
- **The pace setter** has the lowest share among the trucks that have a measured pace, and are over
  200 m short of the hold in force, or else of the route's end. Of two, it's the one in front.
- **Groups.** Trucks that are heard, and are in range of each other, share a group. A group never spans
  a gap that's out of range and has no heard truck in it. A gap is the distance to the nearest heard
  truck ahead. The number of groups is right, and the convoy is together just when there's one group
  and every truck is heard.
- **Regrouping.** A recommended stop is ahead of every truck's estimate and last report, and has room
  for the whole head count. It's the nearest such stop, and once a counted truck has reported, one is
  recommended whenever there is one and no hold is in force.
- **Holds.** The hold that was called last, unless it's lifted, is void just while a counted truck's
  last report is over 200 m past it, or it hasn't room for all. Otherwise it's in force.
- **No leaps.** Ending a hold that has been in force for at least a second doesn't take a truck's own
  estimate forward in that second, for the same report and pace. That leaves out how trucks hold each other
  back, so it's only tested that none on the screen moves forward then, or when another falls silent.
  Lifting a hold in its very first second in force can make an estimate leap.
- **Moves.** While a hold stands, the question names it and the nearest stop further on that has room for
  the whole head count, and is ahead of every truck's estimate and last report. It's asked whenever there's
  such a stop. `y` only saves a hold at the stop that was named, and only if the same move is still on offer.
  That no truck moves forward isn't proved, but is checked on every move. It's only tested that this check
  is right, and that it never refuses a move after the hold's first second in force.
- **The wait** runs from when the leader is due to when the last truck with a position is due. A truck
  within 200 m is due now. Any other is due in the millisecond that its driving gets it there, at the
  planned speeds if it's stopped or has no pace yet.
- **Doubts.** They're the trucks with no position, and those behind the leader that are stopped or
  silent and last reported from over 200 m short of the stop.
- **Marks.** The text of a position, a gap or the length has its ~ if it rests on an estimate. The mark
  that's chosen for trucks in a picture isn't ● if one of them is an estimate.
- **Reached.** A stop is classed as reached by a report just if a counted truck's last report is at it or past
  it. It's classed as ruled out by an estimate just if it won't do, though it has room for all and no last
  report has reached it. That the screen's words follow from these is only tested.
- **Questions.** The entry for an answer is of the kind that was asked about, and for the truck or the
  stop that was named. A stretch is only saved if it fits the route, and an answer that isn't saved is
  given a reason. What a typed distance, time, stretch or call sign means is only tested.
- **Changes during a question.** The log is read again before an answer is saved. `y` only withdraws a report
  that still stands, and only calls a hold at the stop that's still advised. It only lifts a hold at the
  stop that was named, though that may be a new hold there. These checks, and the one for a move, can't see
  a line that someone adds while yours is being saved, or one that's dated ahead of your clock.
- **Saving.** Confirming a question only closes it once its line has been added to the log's file, and
  none is added to a log that was just found to be a device or a pipe. That the line reads back, and is
  still there after a restart, is only tested.

## What's only tested
- **From the log to the situation.** Reading the two files has example tests, and generated entries
  are written and read back. A slow model works out the whole situation from generated logs, with
  and without slow road. A truck that keeps to generated plans is compared with its estimate. Generated
  journeys check a truck's speed after a halt, and compare two moments for overtaking. They also
  compare the column before and after a hold ends or is moved, and before and after a truck falls silent.
- **Lost entries.** Generated edits of the log check the alert's count, and generated deletions the trucks
  and the hold that it names.
- **Cancelling.** Generated keys are sent to the whole program right behind an Esc, and generated questions
  are cancelled while the log is locked.
- **The screen.** Generated screens are read back as text. That checks each truck's row, the marks in
  the table and both pictures, the close-up's labels, the words for a stop that's been reached, and that
  the advice's times are marked and rounded up. Generated crawls check the day that a wait ends,
  generated drives the alert for a wild report, and generated call signs that the figures stay whole.
  The headline's words, the other alerts and the keys have example tests, and random keys are followed
  by a restart.
- **Saving** is tested with a full disk, a power cut and three coordinators at once, or two who move the same hold.
- **A pipe as the log** is tested in the built program, both at the start and later.
- **Size.** test/run.stet types into the built program, and gives it 1,000 trucks with 450,000 reports
  and 3,000 slow stretches, moves their hold, and empties and restores their log.
  test/speed.stet limits the CPU time for placing 1,000 trucks that report each second, when half or
  all of them have fallen silent, and among 1,000 slow stretches.
