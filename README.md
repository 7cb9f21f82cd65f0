# Keeping the Convoy Together

This is a full-screen terminal display for the coordinator of a relief convoy. Now and then, each truck
reports how far along the route it is. From those reports, the program shows the trucks' order, the
column's length, the groups that can still relay messages by radio, and the truck that sets the pace. It
recommends a stop where the front can wait for the rest, and estimates how long that will take.

```
 Port Amal to Keshi Camp               ~ ○ estimate  REPLAY PAUSED Tue 06:35:00
  SPLIT INTO 2 GROUPS  7 trucks. Radios reach 3 km.
 The column is ~5.9 km long. Echo sets the pace, at 17 km/h.

 ──────────◇────○○───○○─×────────◆─────────────×────────×────────────◇┤ 64 km
     Customs (12)         Old Quarry (10) Shrine (4)          Keshi Camp (40)

 Golf 6    Echo                                     Delta 3    Bravo Alpha
 ○━━━━○━━━━○············ ✕ out of range ············○━━━━━○━━━━○━━━━━○▶

 Regroup at Old Quarry, km 30.0, with room for 10.
 Alpha gets there in ~21 min, and waits ~35 min for Golf, until ~07:30.

   # Truck   Group    Position   Gap ahead       Pace  Reported         Ago
   1 Alpha   1        ~19.9 km                30 km/h   19.1 km       1 min
   …
   5 Echo    2        ~14.9 km   ✕ ~3.7 km  » 17 km/h   14.3 km       2 min
```

## A first journey
The program takes two files. The route describes the road and the trucks, and the log records what
happens. Here is examples/small.route, which has two trucks and two stops with room for them:

    route Depot to Clinic
    length 40 km
    radio 3 km
    trucks Alpha Bravo
    stop 20 km room 2 Spring
    stop 40 km room 10 Clinic

Build the program, and start it in a terminal of at least 80 by 24. It makes the log for you.

    stet release
    out/main examples/small.route today.log

1. Type `12` and press Enter, to report that Alpha is 12 km from the start. The clock is running, so its
   position soon becomes an estimate, which is marked with ~.
2. Press Down to select Bravo, type `7` and press Enter. The radios can't cover 5 km, so the screen says
   "SPLIT INTO 2 GROUPS" and "Regroup at Spring". Alpha will wait there for about 10 minutes.
3. Tell the leader to wait, and record that by pressing `h` and then `y`. This is a *hold*, and the screen
   says "Holding at Spring".
4. When the front can go on, press `h` and `y` again to lift the hold.
5. Press `q` to quit. All four entries are in today.log, so the same command carries on where you were.

You can also watch a three-hour journey, at a minute each second. A replay changes nothing.

    out/main examples/pass.route examples/pass.log --replay

| Key | What it does |
|-|-|
| Up, Down | Select a truck |
| r, Enter or a number | Type its report: `12.5` for kilometres from the start, or `12.5 09:41` if it's late |
| w | Withdraw its last report |
| h | Hold the front at the recommended stop, or lift the hold |
| m | While a hold stands, move it on to the next stop that will do |
| s | Say where the road is slow: `12 18 12` for km 12 to 18 at 12 km/h |
| x, a | Remove the truck from the head count, or add one |
| Space, Left, Right | In a replay: pause, or skip five minutes |
| ?, q | Explain the marks, or quit |
| Esc | Cancel the question that's open |

## What's proved
These rules are proved for any route and any entries in the log. They're about what the program works out
and saves. The fine print below, and NOTES.md, give each rule in full.

- **Entries.** An entry that fits the route takes effect for its own time, and any other changes nothing.
- **Head count.** A truck is counted just if it was listed or added, and hasn't been removed since. Each
  counted truck is in the column once, silent or not. Only a truck that was once counted is named as removed.
- **One moment.** Each update works everything out afresh for one moment, and puts the trucks in order. The
  text of a position, a gap or the length has its ~ if it rests on an estimate, and an estimate never gets ●.
- **Estimates.** Planned speeds, paces, halts and estimates follow their rules, and so does the choice of the
  truck that sets the pace. A silent truck stays behind just the trucks that its rule names.
- **Groups.** Heard trucks that are in range of each other share a group, and no group spans a gap that's
  out of range. The convoy is "together" just when there's one group and every truck is heard.
- **Regrouping.** Once a counted truck has reported, and unless a hold is in force, the program recommends
  the nearest stop that's ahead of every truck and has room for all. A stop is only classed as reached by a
  report if a truck's last report is at it or past it. If no stop will do, an estimate is blamed for just
  those that it alone rules out.
- **The wait.** It runs from when the leader is due to when the last truck with a position is due. A truck
  is listed as a doubt if it has never reported, or is stopped or silent behind the leader and short of the stop.
- **Holds.** A hold is void just while a truck has reported from past it, or it's too small. Ending one that
  has been in force for a second takes no truck's own estimate forward in that second. `m` offers the nearest
  stop further on that will do. That a move takes no truck forward isn't proved, but is checked on every move.
- **Questions.** An answer is saved for the truck or the stop that was named. The log is read again first, and
  `y` is refused if that report has gone, or that stop is no longer the one that's advised, held or on offer.
  Confirming only closes a question once its line has been added to the log's file, and otherwise gives a reason.

## What's only tested
- Reading the two files, noticing changes and lost entries, and what a typed answer means are only tested.
- So are the screen's words, pictures and alerts, what each key does, and that Esc always cancels.
- Generated journeys check that a truck which keeps to the plan is shown where it really is, and that no truck
  on the screen leaps forward when a hold ends or moves, or another truck falls silent. A slow model checks the
  whole situation.
- That a saved line reads back after a restart is only tested. Saving is tried with a full disk, a power cut
  and three coordinators at once.
- Speed is tested with 1,000 trucks and 450,000 reports. It isn't proved that the program never panics or hangs.

`stet prove` checks the proofs, and `stet test --scripts` runs the tests.

## The fine print
### The route
`length`, `radio` and `trucks` are required. A call sign is one word, and a stop's `room` is a number of
trucks. In both files, a line that begins with # is a comment. A route can also have these lines:

    speed 30 km/h
    silence 10 min
    slow from 12 km to 18 km at 12 km/h

`speed` is the planned speed wherever the road isn't slow. A truck is *silent* once its last report is older
than `silence`. Those are their defaults. There can be any number of `slow` lines, and the route's picture
draws them as ≈. Where they overlap the last one counts, so giving the route's `speed` clears a stretch.

### The log
A radio gateway or a second copy of the display can add lines to the log, in any order of time. They
usually appear within a second, but see the first of the known limits.

    2027-01-05T06:10:00Z Alpha 7.5 km
    2027-01-05T06:12:00Z Bravo 61 km
    2027-01-05T06:12:00Z Bravo withdrawn
    2027-01-05T06:15:00Z Charlie removed
    2027-01-05T06:20:00Z Delta added
    2027-01-05T06:44:00Z hold at 30 km
    2027-01-05T07:40:00Z hold lifted
    2027-01-05T07:45:00Z slow from 33 km to 35.5 km at 8 km/h

`withdrawn` takes back the report that has the same time. `w` only takes back a truck's last report, so add
such a line by hand for an older one.

**A gateway has to append,** as the shell's `>>` does, and the log mustn't be rotated during a journey. The
screen follows the log whatever happens to it, but raises an alert if an entry that it has read or saved has
gone. That stays until the entries are all back, in any order, or you restart. Deleting a comment, a bad line
or a repeat loses nothing. Correcting a line in place does lose the old entry, so add a new line instead.

The log has to be an ordinary file, or `/dev/null`, which is empty and saves nothing.

### Estimates and holds
A truck's pace is measured over at least 3 minutes of its reports, and never across a known halt. Until it has
a pace, it's taken to drive at the planned speed, which is shown in brackets. An estimate is the last report
plus the driving since then, allowing for slow road. It waits at a hold, and drives on from there when that ends.

A silent truck doesn't relay messages. It's estimated to drive on, but stays behind each truck that was heard
later and has been level with it or ahead.

A hold is void while a counted truck's last report is over 200 m past it, or it hasn't room for every truck. The
usual advice then returns, with an alert, until the hold is lifted or moved. `m` passes over stops that are
too small or have been reached, and says so. If no stop further on will do, it says why and adds nothing.

### Esc
Each key after Esc counts as typed, however soon it comes, so there are no Alt shortcuts. But a terminal sends
its arrows, other special keys and replies as Esc and a few more bytes. If a key comes within 50 ms of Esc and
begins a whole such sequence, it's taken as that, and nothing is cancelled. So Esc, `[` and `B` at once are Down.

## Known limits
- **Many silent trucks on slow road make it very slow.** With 1,000 trucks, half of them silent for 7 hours, and
  3,000 slow stretches, a key took about 30 seconds. New lines take as long to appear.
- **An estimate can leap forward.** It does when its hold turns void, even by being outgrown, or is lifted in its
  first second in force. A silent truck can also leap when the truck that held it back is removed.
- **A halt that no report shows counts as slow driving.** The wait can then be hours too long, until the truck
  has reported for 3 more minutes.
- **`h` only offers a stop that's ahead of the leader.** If the leader is already there, add the hold to the log by
  hand. And if a hold that you've moved turns void, the stop that you moved it from may be recommended again.
- **`y` can miss another writer's change** that's added while yours is being saved, or is dated ahead of your
  clock. It also lifts a hold that was lifted and called again at the same stop while you were being asked.
- **Withdrawing goes by the time alone.** `w` doesn't bring back a report that the withdrawn one had replaced,
  and a gateway that repeats a withdrawn line makes it count again.
- **Some mistakes in the log raise no alert.** They are a wrong date in the past, a withdrawal that matches
  nothing, an unknown call sign in a report that's already stale, and a line that's joined to a comment with no
  newline. Of several trucks with impossible speeds, only the first is named.
- **A gateway has to write whole lines.** If you save while it's part of the way through one, its line is skipped.
- **The selection goes to the leader** if its truck is removed, so check the name in the question.
- **Commas and # aren't special among the route's `trucks`.** They become part of a call sign, or one of their own.
- **The screen can be too coarse.** The close-up has no ✕ for a split that's narrower than its cells, and the
  table cuts short row 1000, an age of 100 hours and a gap of 1,000 km. The headline still shows the split.
