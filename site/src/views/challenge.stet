// Listeners interrupt, and the player gives way to them or doesn't.
import ../rules/listeners
import ../rules/occasion { Listener, Occasion }
import ../rules/story { Detail, Story }
import ../script/objections
import ../script/scenes
import ../script/wording
import ../session
import ./chapter { GoOn, Heading, Speech }

pub view Challenge(occasion: Occasion, draft: Story) {
  <Heading title={scenes.scene(occasion).title}/>
  <p class="aside">{scenes.scene(occasion).hint}</p>
  for listener in occasion.audience() { <Objections listener={listener} draft={draft}/> }
  if listeners.is_disputed(session.life, draft) {
    <footer>
      <GoOn label="Stick to your story"/>
      <p>"Or give way, and tell that part as they heard it."</p>
    </footer>
  } else {
    <p>"“Yes, of course,” you say. “That’s how it was.” Nobody has anything to add."</p>
    <GoOn label="Finish the story"/>
  }
}

// What's said changes from the top down, since pleasing one listener may upset the other.
fn give_way(listener: Listener, detail: Detail) {
  session.play(:give_way(listener, detail))
  Window.scroll_to("top")
}

view Objections(listener: Listener, draft: Story) {
  live name = scenes.name(listener)
  live disputed = listeners.disputed(session.life, listener, draft)

  if listeners.last_hearing(session.life, listener) is some(hearing) and not @disputed.is_empty() {
    <Speech speaker={@name} words={objections.interruption(listener, hearing)}/>
    <ul class="objections" aria-label="{@name} objects">
      for detail in @disputed {
        <li>
          <q>{objections.correction(detail, hearing.story.at(detail))}</q>
          <button
            class="small"
            aria-label="Give way to {@name}: {wording.question(detail)}"
            on.click={give_way(listener, detail)}
          >
            "Give way"
          </button>
        </li>
      }
    </ul>
  }
}
