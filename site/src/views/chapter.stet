// The parts that every stage of the game has: a heading, and a button that leads to the next.
import ../session

pub view Heading(age: Int, title: Str) {
  <hgroup>
    <p>"Age {age}"</p>
    <h2 id="chapter" tabindex="-1">{title}</h2>
  </hgroup>
}

pub view Speech(speaker: Str, words: Str) {
  <blockquote><p>"“{words}”"</p><cite>{speaker}</cite></blockquote>
}

pub view GoOn(label: Str) {
  <button class="primary go-on" on.click={go_on()}>{label}</button>
}

action go_on() {
  restart if running

  session.play(:go_on)
  await next_draw()
  Window.focus("chapter")
  Window.scroll_to("top")
}
