// The words that go with the picture, which tell the same story.
import ../rules/pearl { Ring }
import ../rules/story { Detail }
import ../script/scenes
import ../script/wording
import ../session

live title: Text = match session.stage {
  :picnic => "As it happened"
  :composing(_) | :challenged(_) => "As you’re telling it"
  :comparing(_) => "As Edie corrects it"
  :told | :arrival => "As you remember it"
  :sliced => title_of(session.ring)
}

fn title_of(ring: Ring) -> Text {
  match ring {
    :core => "As Edie saw it"
    :telling(occasion) => "As told to {scenes.audience_names(occasion)} {scenes.place(occasion)}"
    :skin => "As you remember it"
  }
}

pub view Caption() {
  live marked = session.shown.differences(session.life.memory())

  <figcaption>
    <h3>{@title}</h3>
    <p class="story">
      {wording.opening}
      for detail in Detail.all {
        polish = session.shown.at(detail)
        {wording.lead_in(detail)}
        if @marked.has(detail) {
          <mark>{wording.phrase(detail, polish)}</mark>
        } else {
          {wording.phrase(detail, polish)}
        }
      }
      "."
    </p>
    if not @marked.is_empty() {
      // A high-contrast theme has no gold, so the style sheet shows whichever of these is true.
      <p class="gold-note">"Gold marks what differs from your memory."</p>
      <p class="contrast-note">"Highlighted words differ from your memory."</p>
    }
  </figcaption>
}
