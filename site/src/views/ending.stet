// The sliced pearl, whose layers can be looked at one by one.
import fields
import extra/data_table
import widgets/tabs
import ../rules/pearl { Ring }
import ../rules/story { Detail }
import ../script/scenes
import ../script/witness
import ../script/wording
import ../session
import ./chapter { Heading }

data Row { detail: Text, hers: Text, layer: Text, yours: Text }
pub Row is fields.Fields

fn row_for(detail: Detail) -> Row {
  Row {
    detail: wording.question(detail),
    hers: gist_in(:core, detail),
    layer: gist_in(session.ring, detail),
    yours: gist_in(:skin, detail),
  }
}

fn gist_in(ring: Ring, detail: Detail) -> Text {
  wording.gist(detail, pearl.story_in(session.life, ring).at(detail))
}

pub view Ending() {
  live columns = [
    data_table.column("detail", "Detail", sortable: false),
    data_table.column("hers", "Edie saw", sortable: false),
    data_table.column("layer", "This layer", sortable: false),
    data_table.column("yours", "You recall", sortable: false),
  ]
  live table = data_table.table(Detail.all.map(row_for), row => row.detail, @columns)

  <Heading title="The pearl you made"/>
  <p class="epilogue">{witness.epilogue(session.life.memory())}</p>
  <p class="aside">"Each ring is a telling. Click one to hold it, or choose an age."</p>
  <tabs.Tabs
    id="rings"
    aria-label="Layers"
    items={pearl.rings}
    selected={session.ring}
    on.select={session.look(:press(value))}
  >
    view label(ring) {
      match ring {
        :core => "Edie"
        :telling(occasion) => "{occasion.age}"
        :skin => "You"
      }
    }
  </tabs.Tabs>
  <tabs.Panel id="rings">
    <data_table.Table
      table={@table}
      label="Her version and yours"
      cards={false}
      class="comparison"
    />
  </tabs.Panel>
  <button class="primary go-on" on.click={chapter.start_over()}>"Be twelve again"</button>
}
