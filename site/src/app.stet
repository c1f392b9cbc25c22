import icons { Icon }
import widgets/tooltips
import ./phrases { say }
import ./press
import ./views/blocks { Blocks }
import ./views/facts_panel { FactsPanel }
import ./views/poster_view { PosterView }

view Page() {
  <div class="app">
    <header class="bar">
      <h1><Icon name={icons.languages}/>{say(:brand)}</h1>
    </header>
    <main>
      <div class="editor">
        <FactsPanel/>
        <Blocks/>
      </div>
      <aside class="output">
        if press.sheet is some(sheet) {
          <PosterView id="poster" aria-label={say(:poster)} sheet={sheet}/>
        }
      </aside>
    </main>
    <tooltips.Tooltips/>
  </div>
}
