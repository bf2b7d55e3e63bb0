// The parts that every stage of the game has: a heading, and a button that leads to the next.
import widgets/dialog
import ../session

pub view Heading(title: Str) {
  <hgroup>
    <p>"Age {session.game.age()}"</p>
    <h2 id="chapter" tabindex="-1">{title}</h2>
  </hgroup>
}

pub view Speech(speaker: Str, words: Str) {
  <blockquote><p>"“{words}”"</p><cite>{speaker}</cite></blockquote>
}

// Going on can't be undone. The key gives each step a button of its own, since the page drops the
// second half of a double click or tap only if it lands on a new control.
pub view GoOn(label: Str) {
  <button id="go-on" key={session.game} class="primary go-on" on.click={go_on(event)}>
    {label}
  </button>
}

var last_press: PointerEvent? = none

// The page only drops a second click. This is for whatever hears the pointer itself.
pub fn repeats_going_on(event: PointerEvent) -> Bool {
  first = @last_press else return false
  distance = (event.client_x - first.client_x).hypot(event.client_y - first.client_y)
  event.time_stamp - first.time_stamp < 500.0 and distance < 24.0
}

action go_on(press: PointerEvent) {
  restart if running

  @last_press = press
  was_comparing = session.stage is :comparing(_)
  session.play(:go_on)
  if was_comparing and session.stage is :comparing(_) {
    // It's still the same conversation, so the focus stays, and the page scrolls only if it has to.
    Window.focus("go-on")
    Window.scroll_into_view("reply")
  } else {
    await show_heading()
  }
}

pub action start_over() {
  skip if running

  seen = copy session.saved
  is_sure = await dialog.confirm(
    "Go back to being twelve?",
    detail: "Everything that you’ve told will be untold.",
    accept: "Go back to the picnic",
    decline: "Keep this life",
  )

  if not is_sure { return }
  session.start_over(seen)
  await show_heading()
}

pub fn show_heading() {
  await next_draw()
  Window.focus("chapter")
  Window.scroll_to("top")
}
