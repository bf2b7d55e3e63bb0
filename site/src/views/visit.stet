// Edie visits, and sets her afternoon beside yours, a detail at a time.
import ../rules/story { Detail, original }
import ../script/witness
import ../script/wording
import ../session
import ./chapter { GoOn, GoOnButton, Heading, Speech }

pub view Arrival() {
  <Heading title="The other witness"/>
  <p>
    "There’s a small old woman on the step, with a cake tin. She still wears her hair in braids. "
    "You haven’t seen her for seventy years, and she has never told the story to anyone."
  </p>
  <Speech
    speaker="Edie"
    words="Colin died in March, so it’s only us now who were there. Tell me how you remember it."
  />
  <p>"For once, you don’t change a thing."</p>
  <GoOn label="Tell her the truth"/>
}

pub view Comparison(detail: Detail) {
  live memory = session.life.memory()

  <Heading title="The other witness"/>
  <div id="reply" class="reply" aria-live="polite">
    <Speech key={detail} speaker="Edie" words={witness.reply(detail, @memory.at(detail))}/>
  </div>
  <dl class="verdicts">
    for row in Detail.all {
      <dt>{wording.question(row)}</dt>
      <dd>
        yours = wording.gist(row, @memory.at(row))
        if Int(row) > Int(detail) {
          <span class="muted">{yours}</span>
        } else if @memory.at(row) == original.at(row) {
          "{yours}, and she agrees"
        } else {
          <del>{yours}</del> " " <ins>{wording.gist(row, original.at(row))}</ins>
        }
      </dd>
    }
  </dl>
  <GoOnButton
    label={if detail == :ending { "Slice the pearl" } else { "Go on" }}
    on.press={hear_her_out()}
  />
}

action hear_her_out() {
  restart if running

  session.play(:go_on)
  if session.stage is :comparing(_) {
    // It's still the same conversation, so the focus stays, and the page scrolls only if it has to.
    Window.focus("go-on")
    Window.scroll_into_view("reply")
  } else {
    await chapter.show_heading()
  }
}
