// The sliced pearl, whose layers can be looked at one by one.
import fields
import extra/data_table
import widgets/tabs
import ../rules/occasion { Listener, Occasion }
import ../rules/pearl { Ring }
import ../rules/standing
import ../rules/story { Detail }
import ../script/objections
import ../script/standings
import ../script/witness
import ../script/wording
import ../session
import ./chapter { Heading }
import ./starting_over { StartOver }

data Row { detail: Text, hers: Text, layer: Text, yours: Text }
pub Row is fields.Fields

fn row_for(detail: Detail) -> Row {
  Row {
    detail: wording.question(detail),
    hers: gist_in(:core, detail),
    layer: gist_in(session.ring, detail),
    yours: gist_in(:skin, detail),
  }
}

fn gist_in(ring: Ring, detail: Detail) -> Text {
  wording.gist(detail, pearl.story_in(session.life, ring).at(detail))
}

pub view Ending() {
  live columns = [
    data_table.column("detail", "Detail", sortable: false),
    data_table.column("hers", "Edie saw", sortable: false),
    data_table.column("layer", "This layer", sortable: false),
    data_table.column("yours", "You recall", sortable: false),
  ]
  live table = data_table.table(Detail.all.map(row_for), row => row.detail, @columns)

  <Heading title="The pearl you made"/>
  <p class="epilogue">{witness.epilogue(session.life.memory())}</p>
  <p class="aside">"Each ring is a telling. Click one to hold it, or choose an age."</p>
  <tabs.Tabs
    id="rings"
    aria-label="Layers"
    items={pearl.rings}
    selected={session.ring}
    on.select={session.look(:press(value))}
  >
    view label(ring) {
      match ring {
        :core => "Edie"
        :telling(occasion) => "{occasion.age}"
        :skin => "You"
      }
    }
  </tabs.Tabs>
  <tabs.Panel id="rings">
    <data_table.Table table={@table} label="Her version and yours" cards={false} class="comparison">
      view cell(row, field) {
        if field == "layer" and row.layer != row.yours {
          <mark>{row.layer}</mark>
        } else {
          {@table.cell_text(row, field)}
        }
      }
    </data_table.Table>
    // All the rings' notes share one place, so the page keeps its height under a moving pointer.
    <div class="ring-notes">
      for i, ring in pearl.rings key i {
        <div class="standings" class.shown={ring == session.ring}>
          match ring {
            :core => {}
            :telling(occasion) => <TellingNotes occasion={occasion}/>
            :skin => <LastStandings/>
          }
        </div>
      }
    </div>
  </tabs.Panel>
  <StartOver label="Be twelve again"/>
}

view TellingNotes(occasion: Occasion) {
  live told = pearl.story_in(session.life, :telling(occasion))
  live cracks = pearl.cracks_at(session.life, occasion)

  <ul aria-label="Standings after this telling">
    for listener in occasion.audience() {
      shift = standing.shift_of(session.life, occasion, @told, listener)
      <li><strong>{standings.label(listener, shift.to)}</strong></li>
    }
  </ul>
  for admission in session.life.admissions_at(occasion) {
    <div>{objections.owning_up(admission)}</div>
  }
  if not @cracks.is_empty() {
    <div>"{@cracks.size.with_noun("crack", "cracks")}: {wording.questions(@cracks)}."</div>
  }
}

view LastStandings() {
  <ul aria-label="Last standings">
    for listener in Listener.all {
      last = standing.standing_of(session.life, listener)
      <li>
        <strong>{standings.label(listener, last)}</strong>
        " "
        <span class="closing">{standings.closing_line(listener, last)}</span>
      </li>
    }
  </ul>
}
