// The title, a string of the years, and a way to begin again.
import ../rules/occasion { Occasion, age_at_picnic, age_at_visit }
import ../session
import ./starting_over

const ages: List<Int> =
  [age_at_picnic] + Occasion.all.map(occasion => occasion.age) + [age_at_visit]

pub view Masthead() {
  live now = session.game.age()

  <header>
    <h1>"The Pearl You Made"</h1>
    <ol class="years" aria-label="Your age">
      for age in ages {
        <li class.past={age < @now} aria-current={if age == @now { "step" } else { "false" }}>
          "{age}"
        </li>
      }
    </ol>
    <button class="ghost small" disabled={session.stage == :picnic} on.click={starting_over.ask()}>
      "Start over"
    </button>
  </header>
}
