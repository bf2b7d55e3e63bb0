import ./rules/story { original }
import ./script/wording
import ./views/picture { Picture }

view Page() {
  <main class="dark">
    <header><h1>"The Pearl You Made"</h1></header>
    <figure>
      <Picture/>
      <figcaption><p class="story">{wording.in_full(original)}</p></figcaption>
    </figure>
  </main>
}
