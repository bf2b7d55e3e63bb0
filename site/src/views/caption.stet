// The words under the picture, which tell the same story.
import ../rules/story { Detail }
import ../script/wording
import ../session

live title = match session.stage {
  :picnic => "As it happened"
  :composing(_) | :challenged(_) => "As you’re telling it"
  :comparing(_) => "As Edie corrects it"
  else => "As you remember it"
}

pub view Caption() {
  <figcaption>
    <h3>{@title}</h3>
    <p class="story">
      {wording.opening}
      for detail in Detail.all {
        polish = session.shown.at(detail)
        {wording.lead_in(detail)}
        if polish == session.life.memory().at(detail) {
          {wording.phrase(detail, polish)}
        } else {
          <mark>{wording.phrase(detail, polish)}</mark>
        }
      }
      "."
    </p>
  </figcaption>
}
