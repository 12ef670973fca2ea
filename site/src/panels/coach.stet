// Advice for the walk-through, timed to the mishaps in its script.
import icons { Icon }

table advice(now: Int) -> Str {
  0..=39    => "A room needs all four pieces. Watch Room 4, then approve its repair. You can pause at any time."
  40..=99   => "An amber room has a raised hand or a silent holder, and crawls. Send it an assistant."
  100..=149 => "When two broken rooms have every part between them, a merger can mend both."
  150..=259 => "Students are returning. Each rejoins their group, even after a merger, or waits in the lobby if its room is full."
  260..=319 => "Try a repair of your own. Drag a spare student into a red room, or click a room to look inside."
  320..=499 => "More hands are going up. Help them, and then speed the clock up to 20×."
  else      => "Rooms are finishing. The sooner you call everyone back, the longer you have to discuss."
}

pub view Coach(now: Int) {
  <p class="coach" role="status"><Icon name={icons.lightbulb}/>{advice(now)}</p>
}
