# Reviews

## 2027-01-09, at 28b8542

I found one small bug, and no breach of the brief's three rules or of the break-up's.

### What I tried

- **On the rules:** about 2,800 lectures with random set-ups, and random approvals, declines, moves,
  mergers, visits and break-ups. None panicked, overfilled a room or took away a needed part. Neither a
  break-up nor "Approve all" ever raised the Stranded figure.
- **In Chromium:** double clicks on "Approve" and on a room that lies under "Break up this room", the
  keys after a dialog, retrying during a replay, two tabs, full storage, odd and huge numbers, part
  names with markup, commas and other scripts, the students' table, windows from 320 to 1920 px wide,
  and 300 students for 30 minutes.

### Bug: the console makes space for a spare that the same list sends elsewhere

- **Input.** Pick "Dorm blackout", with 43 students, groups of 4 and 6 seats. Use the class whose seed
  is 359800, which a page test's first tab gets. Press "Approve all" after every tick. At 7:00 Rooms 4
  and 6 both lack a Lab, Room 4 is full, and the only Lab who can be spared is Viktor R.
- **The right answer.** Either Room 4 makes space and Viktor is kept for it, or Viktor goes to Room 6
  and Room 4 is left alone. SPEC.md asks for repairs that disturb little progress, and this move
  loses some and mends nothing.
- **What it did.** The list had "Room 4 has no Lab, and too few seats: Move Kira D. from Room 4 to
  Room 2", and then "Move Viktor R. from Room 5 to Room 6". "Approve all" took Room 4 from 34% to 30%,
  and left it red with "Nothing to propose for Room 4 yet".
- **How often.** It's rare. In 400 flaky classes with 60 students, six parts, groups of 6 and 7 seats,
  8 of the 39 moves to make space left the room red with nothing to propose. With the standard
  set-up, approving once a minute, none of 42 did.

### For the owner to decide

1. **Should the console offer an empty room to the lobby?** Take 8 students in groups of 4, with 5
   seats. At 1:00 all of Room 2 and Room 1's Map drop out, and you break up Room 1. The Map returns at
   1:30. The lobby now holds every part and Room 2 is open, but nothing is proposed and four are
   stranded. Moving them there by hand strands nobody. With 40 students in pairs and 2 seats, and all
   the advice taken, this arose in 7 of 60 classes with no break-up.
2. **Should a break-up give a gap to an unfinished student first?** It goes in the panel's order, as
   the ticket says. So a finished Map who had been lent to the room took another room's gap, and the
   room's own Map went to the lobby. The lobby's proposals put the unfinished first.
3. **Should "Visits" count one that ends early?** An assistant leaves as soon as the room recovers by
   itself, and the debrief then counts no visit. README.md says that a visit always lasts 40 seconds.
4. **Is a five-second wait for the debrief acceptable?** README.md gives one to two seconds. With 300
   students, five parts, 5 seats, and 30 minutes for both lecture and exercise, a flaky day froze the
   built page for 5.1 seconds.
5. **Should a proposal's cost still have no limit?** That was accepted when the worst seen was 38% of
   the exercise. With as many students in a group as parts, I saw mergers that cost up to 79%.

## 2027-01-09, second review, at 83a9126

I found one small bug, which is akin to the one above, and no breach of the brief's three rules.

### What I tried

- **On the rules:** about 4,700 lectures, taking all the advice every tick, minute or three minutes, and
  looking for proposals that waste progress or come too late to help.
- **On the built page, in Chromium:** a whole lecture against its replay, frame by frame, and against
  "All advice taken at once". Both agreed. Drags that meet a dropout, a raised hand, Escape, a dialog or
  a resize. Touch drags, held Enter, Caps Lock and Ctrl keys, double clicks in the debrief, the Back
  button, blocked storage, composed typing, short windows, and 300 students at 20× with 48 in the lobby.

Seeds below are the class's. To get one on the built page, make `crypto.getRandomValues` fill its array
with the seed plus 1,000,000. "All the advice" is "Approve all" and "Send to most stuck" after each tick.

### Bug: the console makes space for a part, and seats the lobby's holder of it in another room

- **Input.** In the walk-through, pause at 0:10 and drag Elif R., Omar T. and Yusuf W. into Room 4, which
  fills it and leaves it with no Timeline. Go on to 2:30, when its Timeline, Quinn P., returns to the
  lobby. Press "Approve all".
- **The right answer.** Room 4 makes space, and Quinn then takes that seat from the lobby at no cost.
  SPEC.md asks for repairs that disturb little progress, and no other room need lose any.
- **What it did.** The list had "Room 4 has no Timeline, and too few seats: Move Elif R. from Room 4 to
  Room 1", and also "Move Quinn P. from the lobby to Room 3", marked "No progress lost". Straight after
  "Approve all", it proposed "Move Quinn P. from Room 3 to Room 4", marked "Room 3 loses 3.0%".
- **It needs no moves of your own.** Take all the advice in "Dorm blackout" with 24 students, groups of
  4, 5 seats and seed 17. At 7:45 Viktor R. is sent from the lobby to Room 4, and then on to Room 2, which
  costs Room 4 8.3%. Approving only the first card gets him proposed for Room 2 at no cost.
- **How often.** It arose in 7 of 400 flaky or blackout classes with that set-up. With the standard one,
  approving once a minute, it arose in 2 of 200 flaky classes, such as seed 75 at 8:00.
- **How it differs from the bug above.** No second red room wants the student. So keeping a spare from
  other red rooms wouldn't mend this one.

### For the owner to decide

1. **Should a proposal allow for the time that's left?** Take all the advice in "Flaky Wi-Fi" with 40
   students, a 10-minute lecture and seed 11. At 6:55 the console proposes moving Kira D. from Room 3, at
   63%, to Room 2, at 47%, which can't finish in time either way. The card says only "Room 3 loses 6.4%".
   Go on approving, and Room 3 ends at 97% and 12 students finish. Stop approving there, and 18 do.
   Nobody ends stranded either way. With 200 students and 10 minutes, 100 flaky classes had 80 such
   cards. I saw none with the standard set-up.
2. **Should you be able to send a spare to the lobby, or swap two students?** Take all the advice in
   "Flaky Wi-Fi" with 30 students and seed 85. At 12:50 Room 3 is full and has no Timeline, and Dara Z., a
   Timeline, is in the lobby. The other open rooms are full and finished, so every "Move to…" is disabled,
   and a break-up sends all seven to the lobby. Eight end stranded, where a swap would leave one.
   README.md says that a room which gets no proposal could be mended by hand, and this one can't.
