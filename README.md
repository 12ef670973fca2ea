# Breakout Rooms Falling Apart

A practice console for an online lecture's small groups. Simulated students work in rooms, and each
room needs someone holding each part of a problem. Students drop out, return, fall silent and ask for
help. You keep the rooms going, and then see who was left stranded. Rehearse the standard exercise,
with 200 students in 40 rooms, or set up your own.

It's a web page with no server, written in Stet. Stet's pages are experimental, and this one has
been tried only in Chromium.

    stet run --watch    # serves it at http://127.0.0.1:8080
    stet test           # runs the tests
    stet prove          # proves the claims
    stet release        # writes the site to site/dist

## Using it

Pick a day and open the rooms. The walk-through has tips, and `?` explains the rest and the keys.

- **A red room** lacks a part and can't finish. Approve the move or merger that the console proposes,
  or decline it to see the next best. You can also drag a student, or click a room and choose. If
  it's full, you can send a spare to the lobby. If nothing mends it, you can break it up.
- **An amber room** is stuck, and the list gives its whole reason. Send an assistant, if you have any.
  A visit takes 40 seconds, but the assistant leaves early if no longer needed. The debrief counts a
  visit when the assistant is sent, however it ends.
- **Call everyone back** while there's still time to discuss. The debrief names who was stranded, and
  compares you with the same class left alone, or with all the advice taken at once. You can replay
  the floor, retry the same class, or try it with another set-up.

## Your own exercise

Before opening the rooms you can change these, and "Restore standard" puts them back.

| Setting | Range | Standard |
|-|-|-|
| Students | 4 to 300 | 200 |
| Parts | 2 to 6 names | Map, Timeline, Lab, Witness |
| Group size | number of parts to seats | 5 |
| Seats per room | up to 10 | 7 |
| Assistants | 0 to 6 | 3 |
| Lecture | 5 to 30 whole minutes | 15 |
| Exercise | 2:00 to the lecture's length, in 10-second steps | 8:20 |

- **Names** are trimmed, and have 1 to 12 characters. Each starts with a different letter or digit,
  ignoring case, which marks its holders. An outbreak is mentioned only with the standard parts.
- **There are as many rooms as full groups,** from 1 to 60. Leftover students join one room each from
  Room 1, going round again if necessary. A room's first students hold one part each, in order. Its
  spares take the parts in turn, carrying on from the previous room's.
- **A set-up that breaks a limit, or overfills a room, can't be opened.** The form says why beside the
  field, and never adjusts it.
- **A typical undisturbed room finishes in exactly the exercise's time.** Each day keeps its chances,
  and its times stretch with the lecture. A visit's 40 seconds and a decline's minute don't.
- **"Change set-up" keeps the class.** While the day, the number of students and the lecture's length
  stay the same, each student has the same mishaps at the same times, and each room number the same
  speed. Only then does the next debrief show your last try, with the settings that differed. "New
  class" keeps the set-up.
- **The last set-up that opened the rooms survives a reload.** If what was saved is unreadable or
  invalid, the form has the standard one and says so. The walk-through always uses the standard
  set-up, and leaves yours untouched.

## Late returners

- **A merged group still exists.** A merger's absent students belong to the room that stays open,
  through any number of mergers. One who returns joins it if it has a free seat, finished or not, and
  otherwise goes to the lobby. No seat is held for anyone absent.
- **Finishing means being there.** A student has finished only if they were in a room as it finished,
  and keeps that for good. A tick's work comes before its dropouts and returns.
- **Catching up** means unfinished, and in a finished room. Such a student isn't stranded. They can be
  lent to another room, and finish with it.
- **A finished room takes students from the lobby,** at no cost, while it has a free seat. It refuses a
  student from another room, and any merger. The console proposes one only when it can propose no
  unfinished room for that student. It picks the one with the fewest people, and the lowest number on
  a tie, unless it's already showing another. That counts the people there now, so several cards can
  name one room, up to its free seats.
- **The lobby's unfinished students are offered seats first,** after the broken rooms are mended. If
  either of two students in the lobby would fill a room's gap, it's the unfinished one who's proposed,
  even if the other's card was showing.

## Empty rooms

- **The lobby is offered an empty room** if an unfinished student there would otherwise get no card, and
  those there whom no red room's repair needs hold every part. There's a card for one holder of each
  part, and the room keeps its progress.
- **That comes before seating the rest,** and is done again for further empty rooms while it still
  applies. Unfinished holders go first, starting with any who would otherwise get no card. The room is
  the one that's furthest along, and then the lowest in number.
- **Declining one of those moves** brings another holder of that part, or the next empty room, whichever
  takes more unfinished students.

## Making space

- **A card that makes space in a red room keeps a student for each missing part,** and names them. It's
  the one whom the console would propose if the seat were free. If a part has nobody to keep, no space is
  made. Red rooms still get their pick in the order that they broke.
- **No other card moves a kept student, or leaves them an only holder.** So their room isn't proposed for
  a merger that would close it. In the lobby, they don't count as having no seat to propose.
- **A student is kept only while that card shows,** and you can still move them yourself. The console
  favors a student whom it has named, as it does a card that's showing.

## Sending someone to the lobby

- **You can send anyone whom their room can spare to the lobby.** Drag them there, or pick the last
  choice under "Move to…" in the room's panel. It costs, is refused, is reported and is counted as any
  other move.
- **A raised hand or a silence ends there.**
- **The console never proposes it.** "Nothing to propose" mentions it when a room that it lists has too
  few seats, and the lobby holds all that the room lacks.

## Breaking up a room

- **While the lecture runs, a red room's panel offers "Break up this room",** unless it's the last open
  room. A finished or empty room counts as open. The panel shows beforehand where each student would go.
- **Its students go in the order that the panel lists them.** Each goes to another red room that lacks
  their part, counting those already placed. It's the one that lacks the fewest parts, then the furthest
  along, then the lowest in number. No room loses any progress.
- **A full room is passed over,** even if it lacks the part, since no room holds more than its seats.
- **Anyone left goes to the lobby,** where the console offers seats as usual. A raised hand or a silence
  goes with a student into a room, and ends in the lobby.
- **The room closes for good,** and an assistant who's there is freed. Its group no longer exists, so its
  absent students return to the lobby. That includes those whom it took on in a merger.
- **Only you break up a room.** The console never proposes it, though "Nothing to propose" mentions it
  when it's possible, and "All advice taken at once" makes none. The debrief counts break-ups apart from
  moves and mergers.

## Limits

- Proposals ignore the time left, so a move can stop one room finishing for the sake of another that
  won't.
- A proposal's cost has no cap, and a merger can lose most of a room's work. Its card shows the cost.
- Broken rooms are served in the order that they broke, looking one step ahead. So a room of one can
  take three spares that would have mended three rooms, and a merger that also needs a move is missed.
- Space is made one seat at a time, so a room that needs two may get the first and not the second. No
  space is made, and nobody kept, while an earlier card takes one of that room's students.
- A break-up goes in the panel's order, even if a finished student comes first.
- Only the set-up is saved, so a reload ends the rehearsal and draws a new class.
- A closed room never reopens. So after many mergers or break-ups, a late returner can find every seat
  taken. With the standard set-up and all the advice taken, that stranded someone in 5 of 200 blackouts.
- "Approve all" plans again after each repair. With 38 of 60 rooms broken up and 144 students left in
  the lobby, that held the page up for about five seconds.
- The debrief replays the class for its comparisons, so the largest can hold the page up for several
  seconds.

## The rules that it keeps

These are proved, for every set-up, class and order of events. The proofs cover the rules behind the
page. What it draws, and that its form, buttons and clock reach those rules, are only tested.

**Opening the rooms**

- **Every accepted set-up opens with each student in one room.** There's a room for each full group,
  within its seats and holding every part. No part has two more holders than another. Which spare gets
  which part is only tested.
- **The form never adjusts what it read,** except to trim the names. If the names are good, it refuses a
  set-up just when a number's field gives a reason. Reading what's typed, the rules for names, the
  reasons' words, and saving are only tested.

**Who is where**

- **Every connected student is in exactly one room or the lobby.** That room is open, and never holds
  more than its seats.
- **A returning student joins the room that their group is now in, if it has a free seat.** Otherwise,
  or if they have no group, they go to the lobby.
- **Students drop out and return just when the day's script says,** and the clock moves nobody else. The
  four days' scripts are only tested, and their order in time is checked as each is made.
- **A student has finished just if they were in a room as it finished,** and nothing takes that away.
- **The floor and the five figures count each student once.** Stranded means connected, unfinished, and
  in the lobby or a room that lacks a part. Catching up means unfinished, and in a finished room.
- **The debrief names each stranded student once,** where they were left, and nobody else.

**Moves and mergers**

- **No move takes away a room's only holder of a needed part,** whether it was proposed or is your own.
  After a merger too, each room that's still open has every needed part that it had.
- **A repair moves just one student, or one room's,** and disconnects nobody. A merger hands its absent
  students to the room that stays open. A move to the lobby ends that student's raised hand or silence.
- **A move costs an unfinished room that's left a tenth of its progress.** Merged rooms go on from where
  the slower had got, and no other room loses anything.
- **While the lecture runs, a repair that keeps the rules is never refused.** A move needs a connected
  student whom their room can spare, and a free seat in another open room, unless it's to the lobby. A
  finished room takes only students from the lobby. A merger needs two open, unfinished rooms, and seats
  for everyone.

**Break-ups**

- **A room can be broken up just when** the lecture is running, the room is red and another is open. It
  closes with no assistant in it, and its absent students have no group. "All advice taken at once"
  makes no break-up.
- **A break-up never raises the Stranded figure, or sets another room back.** It strands nobody new.
  Every other room keeps its progress and its parts, and none turns red.
- **It moves just that room's students, to the places that were worked out beforehand.** Each goes to a
  red room that lacked their part and had a seat, or to the lobby if no such room is left. No gap is
  filled twice. Sharing them out ends a raised hand or a silence just for those who go to the lobby.
  That they go in the panel's order, each to the best such room, is only tested.

**The console's proposals**

- **Every proposal can be approved now, and none has been declined and is still set aside.** Some or all
  of them can be approved in any order, and none will be refused. The list is checked for this every
  time that it's made, and it's proved that the check is enough. That a decline lasts a minute is only
  tested. That no proposal sends anyone to the lobby is checked as each is made.
- **After "Approve all", each student who was kept is still where they were, and can still be spared.**
  The list is checked for this too as it's made, and it's proved that the check is enough. That they're
  then proposed for the seat is only tested.
- **The console doesn't sit idle.** Leaving aside what you've declined, if one merger would mend a red
  room, or moving spares into its free seats would, the list starts with a proposal for that room or
  for one that has waited as long. Nor is the list empty while someone in the lobby could take a free
  seat in a room that has every part or has finished, or while someone is stranded in a lobby that holds
  every part and an empty room is open. A red room that needs more than that may get no proposal. Who
  is proposed for which empty room is only tested.
- **Each search for a spare to move or keep, a merger or a student to make space finds the cheapest
  that's left.** That isn't always the smallest loss shown on a card. The price also counts who is
  uprooted or silent, and favors a card that's already showing. If two students in the lobby could fill a
  gap, an unfinished one comes before a finished one.
- **The search for a seat picks a finished room only as a last resort,** when no unfinished room that
  has every part can be offered. It picks the emptiest, and then the lowest in number, unless a card
  for another is already showing.

It isn't proved that a proposal helps. The prices, how long each room has waited, the order in which the
lobby is seated, and that the list is made of what those searches found are only tested.

**Assistants and the clock**

- **"Send to most stuck" leaves a stuck room waiting only if no assistant is free,** and never passes it
  over for one that has lost less time. No two assistants are ever in one room. Which rooms are stuck,
  and how much time they've lost, is only tested.
- **Sending an assistant adds one to the count of visits,** and the end of a visit doesn't change it.
- **A room that lacks a part does no work,** and the clock never closes a room or sets one back.
- **Until the lecture's time is up, nobody is called back unless you confirm it.** That proof rests on
  Stet's experimental model of a page.

No proof says that the code never panics. A bad index or an overflow is caught at run time.

These are only tested. Most run on small classes that are drawn at random, with their parts, seats and
times, and play a whole lecture, with returns, silences, finished rooms, and proposals that are
showing or declined.

- The whole lecture agrees with a plain model after every step (model.tests). That covers the pace of
  work, silence and raised hands, break-ups, who has finished, and the time lost and spent stranded.
- Each broken room in turn gets the cheapest repair that's left, then empty rooms are refilled, and then
  the lobby is seated, the unfinished first, as a search of every student and room finds (advice.tests).
  Approving a room's merger, or all the moves that fill its gaps, mends it.
- Once every card is approved, each room that made space has a spare of its own for each gap
  (making_space.tests). A red room can always be mended by hand if the lobby holds all that it lacks
  (full_rooms.tests).
- Four lectures with the standard set-up play as they were recorded (standard.tests). A typical room takes
  just the exercise's time (exercises.tests). A day's times stretch with the lecture, and its mishaps
  and speeds don't depend on the grouping (script.tests).
- "Approve all" makes just the repairs that were showing, and the debrief's counts of effort and its
  comparisons are right.
- Page tests read back the figures, lists, news, arrows and seats, and a break-up's preview, and compare
  them with answers worked out by hand from the walk-through's script.
- A dragged student lands in the room or lobby that shows under the pointer, or else stays put
  (drops.tests). The keyboard can find out whatever a tooltip says (tips.tests).

## What the brief left open

- A room needs every part until it finishes, and none afterward. So a finished room can lend
  anyone, at no cost.
- A student's former group is the room that they dropped out of, so one who drops out of the lobby has
  none, and nor has one whose room was broken up. A merger closes one of its two rooms. A room that has
  merely emptied stays open.
- No proposal counts on another being approved. If one would free a seat, or bring a second holder of
  a part, the console makes use of that only afterward. Likewise a card shows what its repair would
  cost now, and approving another first can change that.
- A silent student still holds their part. The planner would rather not move one, or leave a part to
  one, but will if nothing else is nearly as cheap.
- A move costs the room that's left a tenth of its progress. Merged rooms go on from where the slower
  had got. The planner weighs that loss together with how many students are uprooted, as a
  share of the exercise however long that is.
- The most stuck room is the one that being stuck has cost the most time, since it was last working
  properly. Time spent lacking a part isn't counted, and nor is that of a room that merged into it.
- The debrief's "All advice taken at once" presses "Approve all" and "Send to most stuck" once in each
  five seconds.
- Stranded means connected, unfinished, and in the lobby or a room that lacks a part.
- The lecture ends by itself when its time is up. The clock waits during a dialog or a drag, and in a
  hidden tab.
- A name's characters are counted as they're seen, and may be in any script. É and E are different
  letters. The standard parts are those four names, spelled and ordered as above.
- Students are numbered room by room, so regrouping a class gives a student another room and part.
  Their mishaps stay theirs, though a hand or a silence comes to nothing outside a room that's at work.
- While the set-up is refused, the floor is dimmed, since it has nothing true to preview.
- The stuck rooms' list has one for each assistant, and at least three. With no assistants it has them
  all, and shows on a phone too. A long reason wraps, and the list scrolls if it has to.
- A break-up isn't confirmed, since its button is below the list of where everyone would go.
- The floor scrolls where fitting it to the window would make the rooms too small to read.

## The code

| In site/src | |
|-|-|
| rules/setup, form, terms, parts | The set-up's limits, how it's read, and what the other rules take from it |
| rules/dealing, opening | Who starts where, and what holds as the rooms open |
| rules/roster, repairs, plans | Who is where, which repairs are allowed, and which can be offered together |
| rules/breakups | When a room can be broken up, and where its students go |
| rules/script, lecture, staff | What the students will do, how the rooms work, and the assistants |
| rules/planner, rehearsal | The proposals, and everything that the instructor can do |
| rules/scene, review | What's drawn, and the debrief's figures |
| rules/attendance, remedies, proofs/ | The terms that the claims about the clock and the planner use |
| session, replay, commands, words | The page's state, its keys and its wording |
| floor/, panels/ | The views, each with its style sheet |

It uses Stet's look, icons, dialogs, menus, toasts, tooltips, shortcuts, data table, and the dragging
helper of extra/sortable. It leaves sortable's boards, since a room's students have no order and sit
round a drawing. It leaves the combobox, since a room is picked from a short list that's already
ranked, and its MultiSelect, since a part's name is edited in place with its own reason beside it. It
leaves avatars, since a student's color has to show their part.
