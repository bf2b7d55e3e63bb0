// Someone asks for the story, and the player chooses how to tell it.
import ../rules/feel { Feel }
import ../rules/listeners
import ../rules/occasion { Listener, Occasion }
import ../rules/story { Detail, Polish, Story }
import ../script/scenes
import ../script/standings
import ../script/wording
import ../session
import ./as_heard { AsHeard }
import ./audience { Audience }
import ./chapter { GoOn, Heading, Speech }

table describe(felt: Feel) -> Str {
  :remembered => "remembered"
  :rehearsed  => "told last time"
  :stretch    => "a stretch"
  :too_far    => "too far, for now"
  :forgotten  => "forgotten"
}

table initial(listener: Listener) -> Str {
  :robin  => "R"
  :sam    => "S"
  :okafor => "O"
  :wren   => "W"
}

fn familiarity(listener: Listener) -> Text {
  name = scenes.name(listener)
  hearing = listeners.last_hearing(session.life, listener) else return "{name} has never heard it."
  "{name} heard it {scenes.place(hearing.occasion)}."
}

pub view Composer(occasion: Occasion, draft: Story) {
  live scene = scenes.scene(occasion)
  live stretches = feel.stretches_left(session.life, draft)
  live past_listeners =
    Listener.all.filter(it => listeners.last_hearing(session.life, it) is not none)

  <Heading title={@scene.title}/>
  <p>{@scene.setting}</p>
  <Speech speaker={scenes.name(occasion.asker)} words={@scene.request}/>
  <p class="aside">{occasion.audience().map(familiarity).join(" ")}</p>
  <div class="details">
    for detail in Detail.all {
      <div
        class="detail"
        class.minded={detail == occasion.minds}
        role="group"
        aria-label={wording.question(detail)}
      >
        <span>{wording.question(detail)}</span>
        for polish in Polish.all {
          <Version draft={draft} detail={detail} polish={polish}/>
        }
        if detail == occasion.minds { <p class="hint">{@scene.hint}</p> }
      </div>
    }
  </div>
  if not @past_listeners.is_empty() {
    <p class="keepers-key">
      "Kept by"
      for listener in @past_listeners {
        " " <span><Initial listener={listener}/>" {scenes.name(listener)}"</span>
      }
    </p>
  }
  <AsHeard occasion={occasion} draft={draft}/>
  <Audience occasion={occasion}/>
  if standings.cause_of_one_stretch(session.life) is some(cause) { <p class="doubt">{cause}</p> }
  <footer>
    <GoOn label="Tell it this way"/>
    <p role="status">
      if @stretches > 0 {
        "You have the nerve for {@stretches.with_noun("stretch", "stretches")}."
      } else {
        "You can’t stretch it any more today."
      }
    </p>
  </footer>
}

view Version(draft: Story, detail: Detail, polish: Polish) {
  live felt = feel.feel_of(session.life, detail, polish)
  live gist = wording.gist(detail, polish)
  live keepers = listeners.keepers(session.life, detail, polish)
  live kept_by = if @keepers.is_empty() {
    ""
  } else {
    "; kept by {@keepers.map(it => scenes.name(it)).join(", ")}"
  }

  <button
    class="choice version {@felt.name}"
    aria-label={if @felt == :forgotten { "Something else" } else { @gist }}
    aria-description="{describe(@felt)}{@kept_by}"
    aria-pressed={draft.at(detail) == polish}
    disabled={not feel.can_choose(session.life, draft, detail, polish)}
    on.click={session.play(:choose(detail, polish))}
  >
    if @felt == :forgotten { <span class="smudge"></span> } else { <span>{@gist}</span> }
    <small>{describe(@felt)}</small>
    <b class="keepers">
      for listener in @keepers { <Initial listener={listener}/> }
    </b>
  </button>
}

view Initial(listener: Listener) {
  <i class="initial {listener.name}" title={scenes.name(listener)}>{initial(listener)}</i>
}
