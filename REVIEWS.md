# Reviews

## 2027-01-09, at fb41e92

I read all of the program, and drove the built one on a terminal. I tried the ticket's move and moves in
quick succession, void holds, another writer during a question, a locked log, and a log that's linked,
replaced, unfinished, a folder, a pipe or the route itself. I tried odd call signs, numbers and dates, and
up to 1,000 trucks with 3,000 slow stretches. A thousand runs with random routes, logs, keys and screen sizes
gave no panic, and saved no line that couldn't be read back. I found no position, group or wait that
goes against the rules, on an ordinary log file.

Unless a case says otherwise, it has this route, and "now" is 08:00:00. Log lines give only their time of day.

    length 64 km
    radio 3 km
    trucks Alpha Bravo
    stop 20 km room 10 Well
    stop 30 km room 10 Quarry
    stop 43 km room 10 Shrine
    stop 64 km room 10 Camp

### Bugs

**1. With a named pipe as the log, the screen freezes while it says LIVE, and forgets reports.**
- Input: `mkfifo log`, and start `main route log`. As a gateway might, run `echo "TIME Alpha 3 km" > log`
  with the present time, and a few seconds later the same for `Bravo 2 km`.
- Right: refuse such a log with a reason, or carry on with an alert. NOTES.md says that while the log can't
  be read "the screen carries on from what it had, with an alert", and that with a log that isn't an
  ordinary file, a question stays open and says why. Rule 3 forbids passing an old position as a report.
- Seen: nothing is drawn until the first line comes. The screen then stops at that second, with LIVE in
  its title and Alpha at an unmarked `3.0 km`, `0 s` ago. After the second line it says "NO CONTACT 2 trucks,
  2 never heard", with the same clock, and still did 70 s later. There's no alert, and neither `q` nor
  Ctrl-C ends it.

**2. The question about a move gives an estimate as a fact.**
- Input: `07:37 hold at 20 km`, `07:38 Alpha 19.5 km`, `07:43 Alpha 22 km`, `07:55 Bravo 13 km` and
  `08:00 Bravo 15 km`. Press `m`.
- Right: passing over Quarry follows rule 1, but the reason should say that it's an estimate. SPEC.md asks
  for "estimates clearly marked", and rule 3 says that an estimate never passes for a report. Alpha was last
  heard 17 minutes ago, 8 km short of Quarry.
- Seen: "Move the hold from Well to Shrine? The leader has reached Quarry." There's no ~ or other mark, and
  at 80 by 24 the question covers Alpha's position in the table. It says the same if Alpha isn't silent
  (23.5 km at 07:48, and 27 km at 07:53), and then no alert says that the lead is in doubt.

**3. The thousandth row has no number.** This one is slight.
- Input: 1,000 trucks that have all reported, which is the size that README.md gives. Press End.
- Right: `1000` under `#`. Seen: `10…`.

### For the owner to decide
I saw each of these. The rules allow them or name them as gaps, but they could hurt. The worst come first.

1. **Should a hold that's outgrown stop holding the estimates?** Give Well room for 2, with `07:05 Alpha 17 km`,
   `07:09 hold at 20 km`, `07:10 Alpha 19.5 km` and Bravo heard at km 18. Alpha is shown waiting at Well. Add a
   third truck, and Alpha leaps to ~44.5 km, though nobody has told it to go. The advice and `m` then pass over
   Quarry and Shrine, for Camp. There are alerts for the void hold and the silent leader.
2. **Should a log that's replaced by a shorter one raise an alert?** Rename the log, as a rotation does, and let
   the gateway begin a new one. The alert goes, and so do the hold and every truck that had been added. In my
   case, "SPLIT INTO 2 GROUPS, 3 trucks, 1 never heard" became "TOGETHER, 2 trucks", with no removal (rule 2).
3. **Should a repeated line bring a withdrawn report back?** Withdraw `07:59 Alpha 21 km` with `w`, and let the
   gateway add that same line again. It counts again with no alert. In my case that turned TOGETHER into a
   split, and moved the advice from Well to Quarry.
4. **Should `w` give back a report that the withdrawn one had replaced?** With `07:58:00 Alpha 18 km` in the log,
   type `13 07:58` for Alpha by mistake, and withdraw it. The true report is gone too, and neither question
   says so. A typed time is always on the minute, so this is likely with a gateway that dates by the minute.
5. **Should a wait that leaves no standing report count as driving?** Alpha reports km 19.5 at 07:00, with a
   hold at Well that's lifted at 07:58, and then km 20.8 at 08:00. It sets the pace at 1 km/h, and Bravo, at
   km 20.9, is told to wait ~6 h 47 min for it. A radio check at km 0, an hour before setting off, does the
   like. It's put right by the first report that's 3 minutes later.
6. **Should `y` be checked under the log's lock, and against lines that are dated just ahead?** I held the lock
   while `y` confirmed a move, and added `hold lifted` in that second. The move was saved after it, and undid
   it. And if a copy whose clock is 6 s fast lifts the hold during the question, `y` is accepted, and
   "Holding at Quarry" vanishes a few seconds later with no alert. The ticket asks for a refusal in both.
7. **Should `y` lift a hold that was lifted and called again at the same stop since `h` asked?** It does, though
   it refuses a move then. NOTES.md says that `y` is refused if the hold that's named "has changed".
8. **Should a line that's dated long ago, or withdraws nothing, raise an alert?** A `withdrawn` that's a second
   off, or a `hold lifted` with last year's date, does nothing and says nothing. With Bravo at km 13 and 13.5 at
   07:55 and 08:00, a `Bravo 15 km` with last year's date turns a wait of ~51 min into "needn't wait". A replay
   then begins a year early, and can only skip 5 minutes at a time.
9. **Should `h` wait a second, as `m` does?** Lifting a hold in the second that it comes into force took a truck
   from ~20.0 to ~29.5 km. Rule 9 says "never", and a later line of NOTES.md allows it.
10. **Is it quick enough when many trucks have long been silent on slow road?** Take 1,000 trucks 50 m apart that
    report each minute for 8 hours, half of them silent for the last 7, and 3,000 slow stretches. A key takes 3 s,
    and saving a report 8 s. With five holds called and lifted since, they take 10 s and 20 s. README.md says
    that lines appear within a second. With 300 trucks and 300 stretches, both take under a second.
