// How a telling went down, and what it did to the memory.
import ../rules/feel
import ../rules/occasion { Occasion }
import ../rules/story { Detail }
import ../script/reactions
import ../script/scenes
import ../script/wording
import ../session
import ./audience { Audience }
import ./chapter { GoOn, Heading }

pub view Aftermath(occasion: Occasion) {
  live layer = session.life.layers[Int(occasion)]
  live sting = feel.sting(@layer.remembered)
  live unset_note = if session.life.next_occasion() is none {
    "Only words, and nobody will ask again."
  } else {
    "Only words so far. Tell it next time, and it will set."
  }

  <Heading title={scenes.scene(occasion).title}/>
  <p class="reaction">{reactions.reaction(session.life, occasion)}</p>
  <p class="aside">"{scenes.survivor_names(occasion)} will keep it exactly as you told it."</p>
  <ul class="changes">
    for detail in Detail.all {
      told = @layer.told.at(detail)
      version = "{wording.question(detail)}: {wording.gist(detail, told)}."
      if session.life.replaced_at(occasion).has(detail) {
        <li class="set">
          <strong>{version}</strong> " Told twice running. It’s what you remember now."
        </li>
      } else if told != @layer.remembered.at(detail) {
        <li>
          <strong>{version}</strong> " {@unset_note}"
        </li>
      }
    }
  </ul>
  <label class="sting">
    "The memory stings {@sting} out of {feel.worst_sting}."
    <progress max={feel.worst_sting} value={@sting}></progress>
  </label>
  <Audience occasion={occasion}/>
  <GoOn label="Let the years pass"/>
}
