# Breakout Rooms Falling Apart

A practice console for an online lecture's small groups. Two hundred simulated students work in
forty rooms, and each room needs someone holding each of four parts of a problem. Students drop out,
return, fall silent and ask for help. You keep the rooms going, and then see who was left stranded.

It's a web page with no server, written in Stet. Stet's pages are experimental, and this one has
been tried only in Chromium.

    stet run --watch    # serves it at http://127.0.0.1:8080
    stet test           # runs the tests
    stet prove          # proves the claims
    stet release        # writes the site to site/dist

## Using it

Pick a day and open the rooms. The walk-through has tips, and `?` explains the rest and the keys.

- **A red room** lacks a part and can't finish. Approve the move or merger that the console proposes,
  or decline it to see the next best. You can also drag a student, or click a room and choose.
- **An amber room** is stuck. Send one of your three assistants.
- **Call everyone back** while there's still time to discuss. The debrief names who was stranded, and
  compares you with the same class left alone, or with all the advice taken at once. You can replay
  the floor, or retry the same class.

Nothing is saved, so a reload starts afresh.

## The rules that it keeps

These are proved, for every class and every order of events:

- **Every connected student is in exactly one room or the lobby.** That room is open, and never holds
  more than seven. A repair moves just the students that it names, and disconnects nobody.
- **A proposed move never takes away a room's only holder of a needed part.** The planner's answer is
  checked against this rule on every call, and the list of proposals is never out of date. The same
  goes for your own repairs: after any move or merger, each room that's still open has every needed
  part that it had before. A move or merger is refused only for the reasons in `is_allowed`.
- **A returning student rejoins their former room if it's still open and has a free seat,** and
  otherwise goes to the lobby. Nobody else is moved to make space.
- A room that lacks a part does no work, and no two assistants are ever in one room.

These are only tested:

- That the planner finds a repair, and a cheap one, and that its proposals can be approved in any
  order. It takes the rooms one at a time, longest waiting first, so it may miss the best plan for
  the class as a whole.
- That the script's dropouts and returns reach the roster, what a repair costs, the pace of work, the
  ranking of stuck rooms, who counts as stranded, and the debrief's figures.
- Everything that's drawn. Page tests read back the figures, lists, arrows and seats, and compare
  them with answers worked out by hand from the walk-through's script.

## What the brief left open

- A room needs all four parts until it finishes, and none afterward. So a finished room can lend
  anyone, at no cost. It takes in nobody but its own returning students.
- A student's former group is the room that they were last in. A merger closes one of its two rooms,
  so that room's absent students return to the lobby, where the console proposes a seat. A room that
  has merely emptied stays open.
- A silent student still holds their part. The planner would rather not move one, or leave a part to
  one, but will if nothing else is nearly as cheap.
- A move costs the room that's left a tenth of its progress. Merged rooms go on from where the slower
  had got. The planner weighs that loss together with how many students are uprooted.
- The most stuck room is the one that has lost the most time since it was last working properly.
- Stranded means connected, unfinished, and in the lobby or a room that lacks a part. Anyone who has
  been in a finished room counts as finished, even if they then drop out or go to help another.
- The lecture ends by itself at 15:00. The clock waits during a dialog or a drag, and in a hidden tab.

## The code

| In site/src | |
|-|-|
| rules/roster, repairs | Who is where, and which repairs are allowed. Most of the claims are here. |
| rules/script, lecture, staff | What the students will do, how the rooms work, and the assistants |
| rules/planner, rehearsal | The proposals, and everything that the instructor can do |
| rules/scene, review | What's drawn, and the debrief's figures |
| session, replay, commands, words | The page's state, its keys and its wording |
| floor/, panels/ | The views, each with its style sheet |

It uses Stet's look, icons, dialogs, menus, toasts, tooltips, shortcuts, data table, and the dragging
helper of extra/sortable. It leaves sortable's boards, since a room's students have no order and sit
round a drawing. It leaves the combobox, since a room is picked from a short list that's already
ranked, and avatars, since a student's color has to show their part.
