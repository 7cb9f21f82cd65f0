# Reviews

## 2027-01-09, at fb41e92

I read all of the program, and drove the built one on a terminal. I tried the ticket's move and moves in
quick succession, void holds, another writer during a question, a locked log, and a log that's linked,
replaced, unfinished, a folder, a pipe or the route itself. I tried odd call signs, numbers and dates, and
up to 1,000 trucks with 3,000 slow stretches. A thousand runs with random routes, logs, keys and screen sizes
gave no panic, and saved no line that couldn't be read back. I found no position, group or wait that
goes against the rules, on an ordinary log file.

Unless a case says otherwise, it has this route, and "now" is 08:00:00. Log lines give only their time of day.

    length 64 km
    radio 3 km
    trucks Alpha Bravo
    stop 20 km room 10 Well
    stop 30 km room 10 Quarry
    stop 43 km room 10 Shrine
    stop 64 km room 10 Camp

### Bugs

**1. With a named pipe as the log, the screen freezes while it says LIVE, and forgets reports.**
- Input: `mkfifo log`, and start `main route log`. As a gateway might, run `echo "TIME Alpha 3 km" > log`
  with the present time, and a few seconds later the same for `Bravo 2 km`.
- Right: refuse such a log with a reason, or carry on with an alert. NOTES.md says that while the log can't
  be read "the screen carries on from what it had, with an alert", and that with a log that isn't an
  ordinary file, a question stays open and says why. Rule 3 forbids passing an old position as a report.
- Seen: nothing is drawn until the first line comes. The screen then stops at that second, with LIVE in
  its title and Alpha at an unmarked `3.0 km`, `0 s` ago. After the second line it says "NO CONTACT 2 trucks,
  2 never heard", with the same clock, and still did 70 s later. There's no alert, and neither `q` nor
  Ctrl-C ends it.

**2. The question about a move gives an estimate as a fact.**
- Input: `07:37 hold at 20 km`, `07:38 Alpha 19.5 km`, `07:43 Alpha 22 km`, `07:55 Bravo 13 km` and
  `08:00 Bravo 15 km`. Press `m`.
- Right: passing over Quarry follows rule 1, but the reason should say that it's an estimate. SPEC.md asks
  for "estimates clearly marked", and rule 3 says that an estimate never passes for a report. Alpha was last
  heard 17 minutes ago, 8 km short of Quarry.
- Seen: "Move the hold from Well to Shrine? The leader has reached Quarry." There's no ~ or other mark, and
  at 80 by 24 the question covers Alpha's position in the table. It says the same if Alpha isn't silent
  (23.5 km at 07:48, and 27 km at 07:53), and then no alert says that the lead is in doubt.

**3. The thousandth row has no number.** This one is slight.
- Input: 1,000 trucks that have all reported, which is the size that README.md gives. Press End.
- Right: `1000` under `#`. Seen: `10…`.

### For the owner to decide
I saw each of these. The rules allow them or name them as gaps, but they could hurt. The worst come first.

1. **Should a hold that's outgrown stop holding the estimates?** Give Well room for 2, with `07:05 Alpha 17 km`,
   `07:09 hold at 20 km`, `07:10 Alpha 19.5 km` and Bravo heard at km 18. Alpha is shown waiting at Well. Add a
   third truck, and Alpha leaps to ~44.5 km, though nobody has told it to go. The advice and `m` then pass over
   Quarry and Shrine, for Camp. There are alerts for the void hold and the silent leader.
2. **Should a log that's replaced by a shorter one raise an alert?** Rename the log, as a rotation does, and let
   the gateway begin a new one. The alert goes, and so do the hold and every truck that had been added. In my
   case, "SPLIT INTO 2 GROUPS, 3 trucks, 1 never heard" became "TOGETHER, 2 trucks", with no removal (rule 2).
3. **Should a repeated line bring a withdrawn report back?** Withdraw `07:59 Alpha 21 km` with `w`, and let the
   gateway add that same line again. It counts again with no alert. In my case that turned TOGETHER into a
   split, and moved the advice from Well to Quarry.
4. **Should `w` give back a report that the withdrawn one had replaced?** With `07:58:00 Alpha 18 km` in the log,
   type `13 07:58` for Alpha by mistake, and withdraw it. The true report is gone too, and neither question
   says so. A typed time is always on the minute, so this is likely with a gateway that dates by the minute.
5. **Should a wait that leaves no standing report count as driving?** Alpha reports km 19.5 at 07:00, with a
   hold at Well that's lifted at 07:58, and then km 20.8 at 08:00. It sets the pace at 1 km/h, and Bravo, at
   km 20.9, is told to wait ~6 h 47 min for it. A radio check at km 0, an hour before setting off, does the
   like. It's put right by the first report that's 3 minutes later.
6. **Should `y` be checked under the log's lock, and against lines that are dated just ahead?** I held the lock
   while `y` confirmed a move, and added `hold lifted` in that second. The move was saved after it, and undid
   it. And if a copy whose clock is 6 s fast lifts the hold during the question, `y` is accepted, and
   "Holding at Quarry" vanishes a few seconds later with no alert. The ticket asks for a refusal in both.
7. **Should `y` lift a hold that was lifted and called again at the same stop since `h` asked?** It does, though
   it refuses a move then. NOTES.md says that `y` is refused if the hold that's named "has changed".
8. **Should a line that's dated long ago, or withdraws nothing, raise an alert?** A `withdrawn` that's a second
   off, or a `hold lifted` with last year's date, does nothing and says nothing. With Bravo at km 13 and 13.5 at
   07:55 and 08:00, a `Bravo 15 km` with last year's date turns a wait of ~51 min into "needn't wait". A replay
   then begins a year early, and can only skip 5 minutes at a time.
9. **Should `h` wait a second, as `m` does?** Lifting a hold in the second that it comes into force took a truck
   from ~20.0 to ~29.5 km. Rule 9 says "never", and a later line of NOTES.md allows it.
10. **Is it quick enough when many trucks have long been silent on slow road?** Take 1,000 trucks 50 m apart that
    report each minute for 8 hours, half of them silent for the last 7, and 3,000 slow stretches. A key takes 3 s,
    and saving a report 8 s. With five holds called and lifted since, they take 10 s and 20 s. README.md says
    that lines appear within a second. With 300 trucks and 300 stretches, both take under a second.

## 2027-01-09, at 221cfab

This looks where the review above didn't, and the code is the same. On a terminal, I tried typing ahead, pasting,
resizing, a hang-up, time zones and both changes of the clocks. I tried the example's replay, the two
pictures, numbers as call signs, several alerts at once, and gateways that write in parts or don't append.
A log of 864,000 lines loads in 0.3 s, or in 11 s if the newest come first. I found no panic or hang.

The cases use the route and the "now" above. *The usual reports* are Alpha at km 16 and 17, and Bravo at
km 13 and 13.5, at 07:55 and 08:00.

### Bugs

**1. Esc and the key after it can both be lost, so a cancelled report is saved as part of the next one.**
- Input: the usual reports, while another program has the log locked with `flock`. Type `2` and Enter, and the
  screen waits for the lock. Half a second later press Esc, and half a second after that type `17.2`, at
  three keys a second. Free the lock, and press Enter.
- Right: `Alpha 17.2 km`. The question says "Esc cancels".
- Seen: the log gets `Alpha 27.2 km`, which nobody typed, and the advice moves from Well to Quarry. The number
  is in the question before Enter, and this one raises the alert for 130 km/h, but only just.
- With no lock, it happens if the next key arrives within about 50 ms of Esc, as it can over a slow link.
  Sending `1`, Esc, Down, `3.6` and Enter that way saved `Alpha 13.6 km`, in place of `Bravo 3.6 km`.

**2. With numbers as call signs, the close-up puts one truck's call sign on another.**
- Input: `trucks 1 2 3 4 5 6 7 8 9 10 11 12`, with room for 20 at each stop. At 08:00, trucks 1, 2, 12, 11, 10, 4,
  5, 6, 7, 8 and 9 report in that order, 400 m apart, from km 19 back to km 15. Truck 3 reports km 5. Use 80 columns.
- Right: a label that can't be taken for another truck. SPEC.md says that the screen shows their order, and
  README.md allows any one word as a call sign.
- Seen: the front group is labelled `9  7 6 5 4 5 4 3 2 1`. So "3" is third from the front and in range, though
  truck 3 is cut off 10 km behind, where it's also labelled "3". That "3" in front is truck 12, and the "4"
  and "5" beside it are 11 and 10. Nothing tells a row's number from a call sign. The table is right.

**3. The close-up can show two trucks as one across a split.**
- Input: a route of 300 km, with `radio 1 km` and a third truck. Charlie has broken down, and reported km 2 at
  02:50 and 02:55. At 08:00, Alpha reports km 160, and Bravo km 158.9.
- Right: a ✕ between Alpha and Bravo. Rule 4 says that trucks are never shown as one group across a gap that
  their radios can't cover, and the legend gives ✕ for such a gap.
- Seen: one mark, labelled `Alpha+1`, as for trucks that are parked together, and no ✕ in the picture. On the
  64 km route, with them at km 60 and 58.9, it's `●●`, again with no ✕. The headline and the table are right.

**4. One truck's wild report hides the alert for another's.**
- Input: `04:55 Alpha 6 km`, `05:00 Alpha 61 km`, `07:55 Bravo 13 km` and `08:00 Bravo 31 km`.
- Right: Bravo is named or counted too. NOTES.md says that reports that mean over 130 km/h raise an alert.
- Seen: only "Alpha's reports mean 660 km/h", which is about a report three hours old. The alerts are silent on
  Bravo's 216 km/h, which sets the pace.

**5. Two more of the table's figures are cut short.** This one is slight, like bug 3 above.
- Input: a truck last heard 101 h 40 min ago. Or, on a route of 3,000 km, an estimated gap of 1,296 km.
- Right: the whole figure. Seen: `101 h 40 m…` and `✕ ~1296.0 …`.

### For the owner to decide
I saw each of these. The rules allow them, but they could hurt. The worst come first.

1. **Should a stop that the hold was moved from be recommended again?** Take the usual reports, a hold at Well,
   and room for 2 at Quarry. Well is flooded, so move the hold to Quarry. Then add a third truck. The headline
   advice is "Regroup at Well" again. An alert says that the hold at Quarry is void, but nothing warns of Well.
2. **Should a saved line that vanishes from the log raise an alert?** Let the gateway write as `gateway > log`
   would, and not with `>>`. Call a hold, and the screen says "Holding at Well". The gateway's next line
   overwrites it, and the hold is gone with no alert. README.md doesn't say that a gateway has to append.
3. **Should `h` be able to hold the front where it's already waiting?** Alpha is due at Well in a few seconds.
   Press `h`, and tell the leader to wait, as the question says. By then its estimate is at Well, so `y` is
   refused. Alpha stops there and reports km 20, and `h` only offers Quarry. This follows rule 1, but the
   order has been given, and only a line that's added to the log by hand can record it.
4. **Should a late report from an unknown call sign raise an alert?** `07:49 Brvo 14 km`, relayed at 08:00, is
   already stale, so it's dropped without a word. It's the trucks out of range whose reports come late.
5. **Should a line that's been joined to a comment raise an alert?** End the log with `# checked by Sam` and no
   newline, as an editor may. The gateway's next report becomes part of the comment, and is lost with no alert.
6. **Should saving wait for a gateway that's part of the way through a line?** Let it write `TIME Bravo 1`, type a
   report for Alpha, and let it finish with `3.6 km`. Alpha's line lands between the halves, and Bravo's report
   is skipped, with an alert. A gateway that writes in blocks would nearly always be in that state.
7. **Should the selection go to the leader when its truck is removed?** Select Bravo, and let another copy remove
   it. Type `13.9` and Enter, and that's saved for Alpha, which goes back 3 km and is "stopped", with no alert.
   The question's title does name Alpha.
8. **Should the route refuse a comma or a # among the trucks?** `trucks Alpha, Bravo # fuel` gives four trucks:
   "Alpha,", "Bravo", "#" and "fuel". Alpha's reports then don't count. The table and an alert show it.
