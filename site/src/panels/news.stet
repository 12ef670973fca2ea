// The strip under the floor, with a key to the drawing and the latest few things to have happened.
import ../rules/lecture { Event, News }
import ../rules/terms { Terms }
import ../words { name, room_name, room_or_lobby }

const lines_shown = 3

pub view Key(terms: Terms) {
  <ul class="key" aria-label="Key">
    for part, label in terms.parts key part {
      <li><span class="token part-{part}">{label.mark}</span>{label.name}</li>
    }
    <li><span class="token hand">"?"</span>"Hand up"</li>
    <li><span class="token silent">"z"</span>"Silent"</li>
  </ul>
}

pub view Ticker(terms: Terms, news: List<News>, until: Int) {
  live count = news.count(item => item.at <= until)

  <ol class="ticker" aria-label="Latest events">
    for i in reverse max(@count - lines_shown, 0)..@count {
      <li><time>{words.clock(news[i].at)}</time>" {headline(terms, news[i].event)}"</li>
    }
  </ol>
}

fn headline(terms: Terms, event: Event) -> Text {
  match event {
    :dropped(id, from) => "{name(id)} dropped out of {room_or_lobby(from)}."
    :rejoined(id, room) => "{name(id)} is back, and rejoined {room_name(room)}."
    :found_full(id, room) => "{name(id)} is back in the lobby, as {room_name(room)} is full."
    :followed_group(id, room) =>
      "{name(id)} is back, and followed their group to {room_name(room)}."
    :found_merged_full(id, room) =>
      "{name(id)} is back in the lobby, as their group went to {room_name(room)}, which is full."
    :back_in_lobby(id) => "{name(id)} is back in the lobby."
    :fell_silent(id, room) => "{name(id)} fell silent in {room_name(room)}."
    :raised_hand(id, room) => "{name(id)} asked for help in {room_name(room)}."
    :repaired(:move(id, to), _) => "You moved {name(id)} to {room_or_lobby(to)}."
    :repaired(:merge(from, into), _) => "You merged {room_name(from)} into {room_name(into)}."
    :broken_up(room) => "You broke up {room_name(room)}."
    :helped(room) => "An assistant finished helping {room_name(room)}."
    :finished(room) if terms.is_about_an_outbreak() => "{room_name(room)} traced the outbreak."
    :finished(room) => "{room_name(room)} finished the exercise."
  }
}
