import ./session
import ./views/aftermath { Aftermath }
import ./views/caption { Caption }
import ./views/composer { Composer }
import ./views/picture { Picture }
import ./views/prologue { Prologue }

view Page() {
  <main id="top" class="dark">
    <header><h1>"The Pearl You Made"</h1></header>
    <figure>
      <Picture/>
      <Caption/>
    </figure>
    <section class="chapter" aria-labelledby="chapter"><Chapter/></section>
  </main>
}

view Chapter() {
  match (session.stage, session.occasion) {
    (:composing(draft) | :challenged(draft), some(occasion)) => <Composer
      occasion={occasion}
      draft={draft}
    />
    (:told, some(occasion)) => <Aftermath occasion={occasion}/>
    (:picnic, _) => <Prologue/>
    else => <p>"The end."</p>
  }
}
