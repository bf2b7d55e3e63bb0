// Listeners interrupt, and the player gives way to them, owns up or does neither.
import ../rules/listeners
import ../rules/occasion { Listener, Occasion }
import ../rules/story { Detail, Story }
import ../script/objections
import ../script/scenes
import ../script/wording
import ../session
import ./audience { Audience }
import ./chapter { GoOn, Heading, Speech }

pub view Challenge(occasion: Occasion, draft: Story) {
  live admissions = session.life.admissions_at(occasion)
  live overruled = listeners.overruled(session.life, occasion, draft)
  live first_to_own_up_to = occasion.audience().first_where(listener => {
    Detail.all.any(detail => listeners.can_own_up(session.life, draft, listener, detail))
  })

  <Heading title={scenes.scene(occasion).title}/>
  <p class="aside">{scenes.scene(occasion).hint}</p>

  // The newest answer comes first, so that it's in view on a phone.
  for admission in @admissions.reversed() {
    <Speech
      speaker={scenes.name(admission.listener)}
      words={objections.answer_to_owning_up(admission.listener)}
    />
    <p class="aside">{objections.owning_up(admission)}</p>
  }
  for listener in occasion.audience() {
    <Objections
      occasion={occasion}
      listener={listener}
      draft={draft}
      has_warning={@first_to_own_up_to == listener}
    />
  }
  if @overruled.is_empty() and @admissions.is_empty() {
    <p>"“Yes, of course,” you say. “That’s how it was.” Nobody has anything to add."</p>
  }
  <Audience occasion={occasion}/>
  if @overruled.is_empty() {
    <GoOn label="Finish the story"/>
  } else {
    <footer>
      <GoOn label="Stick to your story"/>
      if @overruled.any(detail => not session.life.is_owning_up(detail)) {
        <p>"Or give way, and tell that part as they heard it."</p>
      }
    </footer>
  }
}

// What's said changes from the top down, since pleasing one listener may upset the other. It's
// still the same argument, so this only scrolls. The button goes, and its focus falls to the
// chapter.
fn give_way(listener: Listener, detail: Detail) {
  session.play(:give_way(listener, detail))
  Window.scroll_to("top")
}

// The listener answers with new words, so the focus goes to the heading, as it does on going on.
action own_up(listener: Listener, detail: Detail) {
  restart if running

  session.play(:own_up(listener, detail))
  await chapter.show_heading()
}

view Objections(occasion: Occasion, listener: Listener, draft: Story, has_warning: Bool) {
  live name = scenes.name(listener)
  live hearing = listeners.hearing_before(session.life, occasion, listener)
  live unsettled = listeners.unsettled(session.life, occasion, draft, listener)

  if @hearing is some(hearing) and not @unsettled.is_empty() {
    <Speech speaker={@name} words={objections.interruption(listener, hearing)}/>
    if has_warning {
      <p id="once-only" class="aside">
        "You can own up only once to each person, and can’t take it back."
      </p>
    }
    // As with GoOn, the key keeps a double press off whichever button has moved under it.
    <ul class="objections" key={session.game} aria-label="{@name} objects">
      for detail in @unsettled {
        <li>
          <q>{objections.correction(detail, hearing.story.at(detail))}</q>
          if listeners.can_own_up(session.life, draft, listener, detail) {
            <button
              class="small"
              aria-label="Own up to {@name}: {wording.question(detail)}"
              aria-describedby="once-only"
              on.click={own_up(listener, detail)}
            >
              "Own up"
            </button>
          }
          if not session.life.is_owning_up(detail) {
            <button
              class="small"
              aria-label="Give way to {@name}: {wording.question(detail)}"
              on.click={give_way(listener, detail)}
            >
              "Give way"
            </button>
          }
        </li>
      }
    </ul>
  }
}
