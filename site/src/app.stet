import widgets/dialog
import ./session
import ./views/aftermath { Aftermath }
import ./views/caption { Caption }
import ./views/challenge { Challenge }
import ./views/composer { Composer }
import ./views/ending { Ending }
import ./views/masthead { Masthead }
import ./views/picture { Picture }
import ./views/prologue { Prologue }
import ./views/visit { Arrival, Comparison }

view Page() {
  <main id="top" class="dark">
    <Masthead/>
    <figure>
      <Picture/>
      <Caption/>
    </figure>
    <section class="chapter" aria-labelledby="chapter" tabindex="-1"><Chapter/></section>
    <dialog.ConfirmDialog/>
  </main>
}

view Chapter() {
  match (session.stage, session.occasion) {
    (:composing(draft), some(occasion)) => <Composer occasion={occasion} draft={draft}/>
    (:challenged(draft), some(occasion)) => <Challenge occasion={occasion} draft={draft}/>
    (:told, some(occasion)) => <Aftermath occasion={occasion}/>
    (:picnic, _) => <Prologue/>
    (:arrival, _) => <Arrival/>
    (:comparing(detail), _) => <Comparison detail={detail}/>
    (:sliced, _) => <Ending/>
    (_, none) => {}
  }
}
