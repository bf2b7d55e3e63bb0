// The parts that the stages of the game share: a heading, speech, and a button that leads on.
import ../session
import ./double_press

pub view Heading(title: Str) {
  <hgroup>
    <p>"Age {session.game.age()}"</p>
    <h2 id="chapter" tabindex="-1">{title}</h2>
  </hgroup>
}

pub view Speech(speaker: Str, words: Str) {
  <blockquote><p>"“{words}”"</p><cite>{speaker}</cite></blockquote>
}

pub view GoOn(label: Str) {
  <GoOnButton label={label} on.press={go_on()}/>
}

// Going on can't be undone. The key gives each step a button of its own, since the page drops the
// second half of a double click or tap only if it lands on a new control.
pub view GoOnButton(label: Str, on.press) {
  <button
    id="go-on"
    key={session.game}
    class="primary go-on"
    on.click={
      double_press.note_going_on(event)
      on.press()
    }
  >
    {label}
  </button>
}

action go_on() {
  restart if running

  session.play(:go_on)
  await show_heading()
}

pub fn show_heading() {
  await next_draw()
  Window.focus("chapter")
  Window.scroll_to("top")
}
