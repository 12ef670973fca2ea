# Breakout Rooms Falling Apart

This is a practice console for an instructor who runs small groups in an online lecture. Simulated
students work in rooms, and each room needs someone holding each part of a problem. Students drop out,
return, fall silent and ask for help. The console proposes repairs, you keep the rooms going, and then
you see who was left stranded. You can rehearse the standard exercise, with 200 students in 40 rooms,
or set up your own.

It's a web page with no server, written in Stet. Stet's pages are experimental, and this one has been
tried only in Chromium.

    stet run --watch    # serves it at http://127.0.0.1:8080
    stet test           # runs the tests
    stet prove          # proves the claims
    stet release        # writes the site to site/dist

## A first rehearsal

Start the page and open it. The walk-through is the same every time and has tips, and `?` explains the
rest and the keys.

1. Pick "Walk-through" and press "Open the rooms". At 0:10 Room 4 loses its only Timeline and turns red.
2. Press "Pause" between 1:40 and 2:25. Nine students are stranded, and the console proposes this:

       Move Greta M. from Room 2 to Room 4
       Merge Room 22 into Room 21

3. Press "Approve all", and nobody is stranded. Press "Send to most stuck", and assistants go to Rooms
   11 and 19, which are amber.
4. Press "Resume", and leave the later troubles alone. Once rooms begin to finish at 8:20, press "Call
   everyone back" and then "Call them back". The debrief says:

       4 students were left stranded

       Room 33: no Timeline or Witness, stalled since 4:20
       Kira W., Mei S., Omar N.
       In the lobby
       Greta R.

Left alone, this class would have had seven stranded, and with all the advice taken, none. From the
debrief you can replay the floor, retry the same class, or try it with another set-up.

## Words used here

- The **floor** is the drawing of the rooms and the lobby. Click one of them to open its **panel**.
- A **tick** is five seconds of the lecture, which is the step by which the clock moves.
- A **red** room has students but lacks a part. An **amber** room is **stuck**: it has every part, but
  is slowed by a raised hand, or by a part whose holders are all silent.
- A **spare** is a connected student whom no room needs. Their room has another holder of their part or
  has finished, or they're in the lobby.
- A **repair** is a move of one student, or a merger of two rooms. A **card** shows one repair that the
  console proposes, with its cost.
- A student is **stranded** if they're connected, unfinished, and in the lobby or a room that lacks a
  part. They're **catching up** if they're unfinished and in a finished room.

## What is proved, and what is only tested

Each subject below says which of its rules are proved and which are only tested. A proved rule holds
for every set-up, class and order of events. Among them are the three rules of the brief, SPEC.md, on
where students are, where they return to, and a room's only holder.

The proofs cover the rules behind the page. What it draws, and that its form, buttons and clock reach
those rules, are only tested. It isn't proved that a proposal helps, or that the code never panics. A
bad index or an overflow is caught at run time.

Many of the tests play whole lectures with small classes that are drawn at random. One compares every
step with a plain model, and another compares the cards with a search of every student and room. Page
tests read back what's shown, and compare it with answers worked out by hand from the walk-through.

## The rules

### The set-up

Before opening the rooms you can change these, and "Restore standard" puts them back.

| Setting | Range | Standard |
|-|-|-|
| Students | 4 to 300 | 200 |
| Parts | 2 to 6 names | Map, Timeline, Lab, Witness |
| Group size | number of parts to seats | 5 |
| Seats per room | up to 10 | 7 |
| Assistants | 0 to 6 | 3 |
| Lecture | 5 to 30 whole minutes | 15 |
| Exercise | 2:00 to the lecture's length, in 10-second steps | 8:20 |

These are proved:

- The form adjusts nothing that it reads, except to trim the names. If the names are good, it refuses a
  set-up just when a number's field gives a reason.
- The rooms open with each student in one. There's a room for each full group, within its seats and
  holding every part. No part has two more holders than another.

These are only tested, as is reading what's typed:

- A set-up can't be opened if it breaks a limit, overfills a room or makes more than 60 rooms, or none.
  The form says why beside the field, and the floor is dimmed, since it has nothing true to preview.
- Leftover students join one room each from Room 1, going round again if necessary. A room's first
  students hold one part each, in order. Its spares take the parts in turn, carrying on from the
  previous room's.
- A name has 1 to 12 characters, counted as they're seen, in any script. Each starts with a different
  letter or digit, which marks its holders. Case is ignored, but É and E are different letters.
- An outbreak is mentioned only with the standard parts, spelled and ordered as above.
- The last set-up that opened the rooms survives a reload. If what was saved is unreadable or invalid,
  the form has the standard one and says so. The walk-through always uses the standard set-up, and
  leaves yours untouched.

### Dropping out and returning

These are proved:

- Every connected student is in exactly one room or the lobby. That room is open, and never holds more
  than its seats. The floor and the five figures count each student once, and "Stranded" and
  "Catching up" mean just what's said above.
- Students drop out and return just when the day's script says, and the clock moves nobody else.
- A returning student joins the room that their group is now in if it has a free seat, finished or not.
  Otherwise, or if they have no group, they go to the lobby. No seat is held for anyone absent.
- A student's group is the room that they dropped out of. A merger hands its absent students to the room
  that stays open, through any number of mergers. One who dropped out of the lobby has no group, and nor
  has one whose group's room was broken up.

The four days' scripts are only tested, and their order in time is checked as each is made:

- Each day keeps its chances whatever the set-up, and its times stretch with the lecture. A visit's 40
  seconds and a decline's minute don't.
- Students are numbered room by room, so regrouping a class gives a student another room and part.
  Their mishaps stay theirs, though a raised hand or a silence comes to nothing outside an unfinished
  room.

### Working and finishing

These are proved:

- A room needs every part until it finishes, and none afterward. One that lacks a part does no work.
- The clock never closes a room or sets one back, so a room that has merely emptied stays open.
- A student has finished just if they were in a room as it finished, and nothing takes that away. A
  tick's work comes before its dropouts and returns.

These are only tested:

- A typical undisturbed room finishes in exactly the exercise's time.
- A student who's catching up can be lent to another room, and finish with it.

### Moves and mergers

You can approve a card, drag a student to a room or the lobby, or choose a repair in a room's panel.
The lobby is the last choice under "Move to…". A move there frees a seat in a full room, and is
reported and counted as any other.

These are proved, whether a repair was proposed or is your own:

- No move takes away a room's only holder of a needed part. After a merger too, each room that's still
  open has every needed part that it had.
- A move needs a spare, and a free seat in another open room, unless it's to the lobby. A finished room
  takes students only from the lobby. A merger needs two open, unfinished rooms, and seats for everyone.
  While the lecture runs, a repair that keeps these rules is never refused.
- A repair moves just one student, or one room's, and disconnects nobody. A merger closes one of its two
  rooms. A move to the lobby ends that student's raised hand or silence.
- A move costs an unfinished room that's left a tenth of its progress, so one from the lobby or a
  finished room costs nothing. Merged rooms go on from where the slower had got. No other room loses
  anything.

It's only tested that a red room can always be mended by hand, if the lobby holds all that it lacks.

### Breaking up a room

If nothing mends a red room, its panel offers "Break up this room". That isn't confirmed, since the
button is below a list of where each student would go.

These are proved:

- A room can be broken up just when the lecture is running, the room is red and another is open. A
  finished or empty room counts as open. The room closes for good, and an assistant who's there is freed.
- Just that room's students move, to the places that were worked out beforehand. Each goes to a red room
  that lacks their part and has a free seat, or to the lobby if no such room is left. No gap is filled
  twice. Sharing them out ends a raised hand or a silence just for those who go to the lobby.
- A break-up strands nobody new, so the Stranded figure never rises. Every other room keeps its progress
  and its parts, and none turns red.

It's only tested that the students go in the order that the panel lists them, each to the best such
room. Counting those already placed, that's the one that lacks the fewest parts, then the furthest
along, then the lowest in number.

### What the console proposes

The console makes its list in these steps. They're only tested, and so are the prices, how long each
room has waited, and that the list is made of what its searches found.

1. **It mends the red rooms, in the order that they broke.** Each is offered a spare for every part that
   it lacks, or one merger, whichever is cheaper. Approving all of a room's cards mends it.

   A room that's short only of seats, and has no merger, is offered a move that **makes space**. The card
   names a student who's **kept** for each missing part. That's the one who would be proposed if the seat
   were free, and who is once it's free. If a part has nobody to keep, no space is made.

   No other card moves or keeps a kept student, leaves them an only holder or closes their room. In the
   lobby they don't count as having no seat to propose. They're kept only while that card shows, and you
   can still move them yourself.
2. **It refills empty rooms from the lobby,** for as long as an unfinished student there would otherwise
   get no card, and those there whom no red room needs hold every part. There's a card for one holder of
   each part, and the room keeps its progress. Unfinished holders go first, starting with any who would
   otherwise get no card. The room is the one that's furthest along, and then the lowest in number.
   Declining one of these moves brings another holder of that part, or the next empty room, whichever
   takes more unfinished students.
3. **It seats the rest of the lobby,** starting with those who haven't finished.

The cheapest repair isn't always the smallest loss shown on a card. Its price weighs that loss together
with how many students are uprooted, as a share of the exercise however long that is. It favors a card
that's already showing, and a student whom a card has named. A silent student still holds their part,
but is moved, or left to hold it alone, only if nothing else is nearly as cheap.

No card counts on another being approved. If one would free a seat, or bring a second holder of a part,
the console makes use of that only afterward. Likewise a card shows what its repair would cost now, and
approving another first can change that. "Approve all" makes just the repairs that were showing. "Not
this" declines a card, which sets it aside for a minute and brings the next best.

The console never proposes a break-up, or a move to the lobby. "Nothing to propose" mentions a break-up
when one is possible. It mentions the lobby when a room that it lists has too few seats, and the lobby
holds all that the room lacks. That no card sends anyone there is checked as each is made.

The list is checked for these two rules each time that it's made, and it's proved that the check is
enough:

- Every card can be approved now, and none is set aside. Some or all of them can be approved in any
  order, and none will be refused.
- After "Approve all", each student who was kept is still where they were, and is still a spare.

These are proved, leaving aside what you've declined:

- If one merger would mend a red room, or moving spares into its free seats would, the list starts with
  a card for that room or for one that has waited as long. A room that needs more may get no card.
- The list isn't empty while someone is stranded in a lobby that holds every part, and an empty room is
  open.
- The list isn't empty while someone in the lobby could take a free seat in a room that has every part
  or has finished.
- Each search for a spare to move or keep, a merger or a student to make space finds the cheapest that's
  left. But of two students in the lobby who could fill a gap, an unfinished one comes before a finished
  one, even if the other's card was showing.
- The search for a seat picks a finished room only when no unfinished room that has every part can be
  offered. It picks the one with the fewest people, and then the lowest in number, unless a card for
  another is already showing. That counts the people there now, so several cards can name one room, up
  to its free seats.

### Assistants

These are proved:

- "Send to most stuck" leaves a stuck room waiting only if no assistant is free, and never passes it
  over for one that has lost less time. No two assistants are ever in one room.
- Sending an assistant adds one to the count of visits, however the visit then ends.

These are only tested, as is which rooms are stuck:

- A visit takes 40 seconds, but the assistant leaves early if no longer needed.
- The most stuck room is the one that being stuck has cost the most time, since it was last working
  properly. Time spent lacking a part isn't counted, and nor is that of a room that merged into it.
- The list of stuck rooms has one for each assistant, and at least three. With no assistants it has them
  all, and shows on a phone too. It gives each room's whole reason, wrapping and scrolling if it has to.

### The call-back and the debrief

Whatever time is left when you call everyone back is your time to discuss.

These are proved:

- Until the lecture's time is up, nobody is called back unless you confirm it. That proof rests on
  Stet's experimental model of a page.
- The debrief names each stranded student once, where they were left, and nobody else.
- Its "All advice taken at once" makes no break-up.

These are only tested:

- The lecture ends by itself when its time is up. The clock waits during a dialog or a drag, and in a
  hidden tab.
- The debrief counts moves, mergers, break-ups and visits apart, and the time spent stranded. It
  compares you with the same class left alone, and with "All advice taken at once", which presses
  "Approve all" and "Send to most stuck" once in each tick.
- "Change set-up" keeps the class, and "New class" keeps the set-up. While the day, the number of
  students and the lecture's length stay the same, each student has the same mishaps at the same times,
  and each room number the same speed. Only then does the next debrief show your last try, with the
  settings that differed.

### The page

These are only tested:

- A dragged student lands in the room or lobby that shows under the pointer, or else stays put.
- The floor scrolls where fitting it to the window would make the rooms too small to read.
- The keyboard can find out whatever a tooltip says.

## Limits

- Proposals ignore the time left, so a move can stop one room finishing for the sake of another that
  won't.
- A proposal's cost has no cap, and a merger can lose most of a room's work.
- The console serves each red room in turn, looking one step ahead. So a room of one can take three
  spares that would have mended three rooms, and a merger that also needs a move is missed.
- Space is made one seat at a time, so a room that needs two may get the first and not the second. No
  space is made, and nobody kept, while an earlier card takes one of that room's students.
- A break-up goes in the panel's order, even if a finished student comes first.
- Only the set-up is saved, so a reload ends the rehearsal and draws a new class.
- A closed room never reopens. So after many mergers or break-ups, a late returner can find every seat
  taken. With the standard set-up and all the advice taken, that stranded someone in 5 of 200 blackouts.
- "Approve all" plans again after each repair. With 38 of 60 rooms broken up and 144 students left in
  the lobby, that held the page up for about five seconds.
- The debrief replays the class for its comparisons, so the largest can hold the page up for several
  seconds.

## The code

| In site/src | |
|-|-|
| rules/setup, form, terms, parts | The set-up's limits, how it's read, and what the other rules take from it |
| rules/dealing, opening | Who starts where, and what holds as the rooms open |
| rules/roster, repairs, plans | Who is where, which repairs are allowed, and which can be offered together |
| rules/breakups | When a room can be broken up, and where its students go |
| rules/script, lecture, staff | What the students will do, how the rooms work, and the assistants |
| rules/planner | The outline of the search for proposals, and the check of its list |
| rules/planner/ | Its draft and prices, and then its steps: mending, making_space, refilling and seating |
| rules/rehearsal, choices | Everything that the instructor can do, and the repairs that the panels offer |
| rules/scene, review | What's drawn, and the debrief's figures |
| rules/attendance, promises, proofs/ | The terms that the claims about the clock, the proposals and the search use |
| app, session, replay, commands, words | The page's frame, its state, its keys and its wording |
| floor/, panels/ | The views, each with its style sheet |

In the code a red room is `broken`. The brief's three rules are stated on `Place` and `Roster.reconnect`
in rules/roster, and on `Rehearsal`. To find them, search for "brief's rule".

A module's tests are beside it, so x.stet has x.tests. These are the only others.

| In site/src | |
|-|-|
| journeys/ | Page tests that follow one subject across several views, such as break-ups or the example above |
| rules/model.tests | A plain model of the pace of work, silence, raised hands, repairs, break-ups, finishing and time lost |
| rules/advice.tests | A plain search, which checks the whole list of cards |
| rules/recorded.tests | Four lectures with the standard set-up, which have to play as they were recorded |
| rules/helpers.tests, drawn.tests | Classes for the rules' tests, made by hand and drawn at random |
| driving.tests | The steps that the page tests share |

The model, the plain search and the spec functions look like copies of the code on purpose. Keep them
apart from it, or one slip would change both.

The page uses Stet's look, icons, dialogs, menus, toasts, tooltips, shortcuts, data table, and the
dragging helper of extra/sortable. It leaves sortable's boards, since a room's students have no order
and sit round a drawing. It leaves the combobox, since a room is picked from a short list that's already
ranked, and its MultiSelect, since a part's name is edited in place with its own reason beside it. It
leaves avatars, since a student's color has to show their part.
