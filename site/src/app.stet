import ./press
import ./views/poster_view { PosterView }

view Page() {
  <main class="flow narrow">
    if press.sheet is some(sheet) { <PosterView id="poster" sheet={sheet}/> }
  </main>
}
