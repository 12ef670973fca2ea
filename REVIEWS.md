# Reviews

## 2027-01-09, at 28b8542

I found one small bug, and no breach of the brief's three rules or of the break-up's.

### What I tried

- **On the rules:** about 2,800 lectures with random set-ups, and random approvals, declines, moves,
  mergers, visits and break-ups. None panicked, overfilled a room or took away a needed part. Neither a
  break-up nor "Approve all" ever raised the Stranded figure.
- **In Chromium:** double clicks on "Approve" and on a room that lies under "Break up this room", the
  keys after a dialog, retrying during a replay, two tabs, full storage, odd and huge numbers, part
  names with markup, commas and other scripts, the students' table, windows from 320 to 1920 px wide,
  and 300 students for 30 minutes.

### Bug: the console makes space for a spare that the same list sends elsewhere

- **Input.** Pick "Dorm blackout", with 43 students, groups of 4 and 6 seats. Use the class whose seed
  is 359800, which a page test's first tab gets. Press "Approve all" after every tick. At 7:00 Rooms 4
  and 6 both lack a Lab, Room 4 is full, and the only Lab who can be spared is Viktor R.
- **The right answer.** Either Room 4 makes space and Viktor is kept for it, or Viktor goes to Room 6
  and Room 4 is left alone. SPEC.md asks for repairs that disturb little progress, and this move
  loses some and mends nothing.
- **What it did.** The list had "Room 4 has no Lab, and too few seats: Move Kira D. from Room 4 to
  Room 2", and then "Move Viktor R. from Room 5 to Room 6". "Approve all" took Room 4 from 34% to 30%,
  and left it red with "Nothing to propose for Room 4 yet".
- **How often.** It's rare. In 400 flaky classes with 60 students, six parts, groups of 6 and 7 seats,
  8 of the 39 moves to make space left the room red with nothing to propose. With the standard
  set-up, approving once a minute, none of 42 did.

### For the owner to decide

1. **Should the console offer an empty room to the lobby?** Take 8 students in groups of 4, with 5
   seats. At 1:00 all of Room 2 and Room 1's Map drop out, and you break up Room 1. The Map returns at
   1:30. The lobby now holds every part and Room 2 is open, but nothing is proposed and four are
   stranded. Moving them there by hand strands nobody. With 40 students in pairs and 2 seats, and all
   the advice taken, this arose in 7 of 60 classes with no break-up.
2. **Should a break-up give a gap to an unfinished student first?** It goes in the panel's order, as
   the ticket says. So a finished Map who had been lent to the room took another room's gap, and the
   room's own Map went to the lobby. The lobby's proposals put the unfinished first.
3. **Should "Visits" count one that ends early?** An assistant leaves as soon as the room recovers by
   itself, and the debrief then counts no visit. README.md says that a visit always lasts 40 seconds.
4. **Is a five-second wait for the debrief acceptable?** README.md gives one to two seconds. With 300
   students, five parts, 5 seats, and 30 minutes for both lecture and exercise, a flaky day froze the
   built page for 5.1 seconds.
5. **Should a proposal's cost still have no limit?** That was accepted when the worst seen was 38% of
   the exercise. With as many students in a group as parts, I saw mergers that cost up to 79%.
