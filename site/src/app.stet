import widgets/dialog
import ./session
import ./views/aftermath { Aftermath }
import ./views/caption { Caption }
import ./views/challenge { Challenge }
import ./views/composer { Composer }
import ./views/ending { Ending }
import ./views/masthead { Masthead }
import ./views/picture { Picture }
import ./views/prologue { Prologue }
import ./views/visit { Arrival, Comparison }

// A life is only thrown away once the player has agreed, and is otherwise changed only by a move.
claim before session.start_over(_) { dialog.confirm returned true }
claim never uses Storage.set except [session.start_over, session.play]

// Whatever writes the save first checks that it's replacing the game that the player saw.
claim never uses Storage.set except [session.save_over]

view Page() {
  <main id="top" class="dark">
    <Masthead/>
    <figure>
      <Picture/>
      <Caption/>
    </figure>
    <section class="chapter" aria-labelledby="chapter" tabindex="-1"><Chapter/></section>
    <dialog.ConfirmDialog/>
  </main>
}

view Chapter() {
  match (session.stage, session.occasion) {
    (:composing(draft), some(occasion)) => <Composer occasion={occasion} draft={draft}/>
    (:challenged(draft), some(occasion)) => <Challenge occasion={occasion} draft={draft}/>
    (:told, some(occasion)) => <Aftermath occasion={occasion}/>
    (:picnic, _) => <Prologue/>
    (:arrival, _) => <Arrival/>
    (:comparing(detail), _) => <Comparison detail={detail}/>
    (:sliced, _) => <Ending/>
    (_, none) => {}
  }
}
