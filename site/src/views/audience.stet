// How the listeners in the room stand: before a telling, while it's interrupted, and after it.
import ../rules/occasion { Listener, Occasion }
import ../rules/standing
import ../script/standings
import ../session

pub view Audience(occasion: Occasion) {
  <div class="standings">
    if session.stage is :challenged(_) { <p>"If you finish now"</p> }
    <ul aria-label="Standings">
      for listener in occasion.audience() { <Member occasion={occasion} listener={listener}/> }
    </ul>
  </div>
}

view Member(occasion: Occasion, listener: Listener) {
  live shift = standing.shift_of(session.life, occasion, session.game.telling(), listener)
  live has_owned_up = session.life.admissions_at(occasion).any(it => it.listener == listener)

  <li>
    if session.stage is :composing(_) {
      <strong>{standings.label(listener, @shift.from)}</strong>
    } else {
      <strong>{standings.change(listener, @shift)}</strong>
    }
    if session.stage == :told {
      " " <span class="reasons">{standings.reasons(@shift, @has_owned_up)}</span>
    }
    if standings.next_hearing(occasion, listener) is some(line) { " " <span>{line}</span> }
  </li>
}
