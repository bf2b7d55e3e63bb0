// A button for each listener in the room who has heard the story, which chooses their version.
import ../rules/feel
import ../rules/listeners
import ../rules/occasion { Listener, Occasion }
import ../rules/story { Story }
import ../script/scenes
import ../session

// This is none if a press gives all of the story that was heard.
fn exception(heard: Story) -> Text? {
  left_out = feel.within_reach(session.life, heard).differences(heard)
  if left_out.is_empty() { return none }
  forgotten = left_out.count(it => feel.feel_of(session.life, it, heard.at(it)) == :forgotten)
  if forgotten == 0 { return "except what’s a stretch too far" }
  if forgotten == left_out.size { return "except what’s forgotten" }
  "except what’s forgotten or a stretch too far"
}

pub view AsHeard(occasion: Occasion, draft: Story) {
  live versions = occasion.audience().filter_map(listener => {
    hearing = try listeners.hearing_in_room(session.life, occasion, listener)
    some((listener, hearing.story))
  })

  if not @versions.is_empty() {
    <div class="as-heard">
      for (listener, heard) in @versions key listener {
        <Shortcut listener={listener} heard={heard} draft={draft}/>
      }
    </div>
  }
}

view Shortcut(listener: Listener, heard: Story, draft: Story) {
  live label = "As {scenes.name(listener)} heard it"
  live caveat = exception(heard)

  <button
    class="choice"
    aria-label={@label}
    aria-description={@caveat}
    aria-pressed={draft == heard}
    on.click={session.play(:choose_as_heard(listener))}
  >
    <span>{@label}</span>
    if @caveat is some(caveat) { <small>{caveat}</small> }
  </button>
}
