import widgets/dialog
import ./rules/game { Game }
import ./session
import ./views/aftermath { Aftermath }
import ./views/caption { Caption }
import ./views/challenge { Challenge }
import ./views/composer { Composer }
import ./views/ending { Ending }
import ./views/masthead { Masthead }
import ./views/picture { Picture }
import ./views/prologue { Prologue }
import ./views/visit { Arrival, Comparison }

// A life is only thrown away once the player has agreed, and is otherwise changed only by a move.
claim before session.start_over(_) { dialog.confirm returned true }
claim never uses Storage.set except [session.start_over, session.play]

// Whatever writes the save first checks that it's replacing the game that the player saw.
claim never uses Storage.set except [session.save_over]

// Without a yes, no telling is ever lost, and nor is a save that can't be read.
claim before session.save_over(seen, next) {
  dialog.confirm returned true or keeps_every_telling(seen, next)
}

spec fn keeps_every_telling(seen: Game?, next: Game) -> Bool {
  told = seen?.life.layers else return false
  told.size <= next.life.layers.size and next.life.layers[..told.size] == told
}

view Page() {
  <main id="top" class="dark" class.prologue={session.stage == :picnic}>
    <Masthead/>
    <figure>
      <Picture/>
      <Caption/>
    </figure>
    <section class="chapter" aria-labelledby="chapter" tabindex="-1"><Chapter/></section>
    <dialog.ConfirmDialog/>
  </main>
}

view Chapter() {
  match (session.stage, session.occasion) {
    (:composing(draft), some(occasion)) => <Composer occasion={occasion} draft={draft}/>
    (:challenged(draft), some(occasion)) => <Challenge occasion={occasion} draft={draft}/>
    (:told, some(occasion)) => <Aftermath occasion={occasion}/>
    (:picnic, _) => <Prologue/>
    (:arrival, _) => <Arrival/>
    (:comparing(detail), _) => <Comparison detail={detail}/>
    (:sliced, _) => <Ending/>
    (_, none) => {}
  }
}
