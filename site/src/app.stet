import icons { Icon }
import widgets/toasts
import widgets/tooltips
import ./exports
import ./phrases { say }
import ./press
import ./views/blocks { Blocks }
import ./views/facts_panel { FactsPanel }
import ./views/output { Output }
import ./views/poster_view { PosterView }

// Nothing on the page gets around the check that each export makes.
claim never uses Window.print except [exports.print_poster]
claim never uses Clipboard.write except [exports.copy_message]

view Page() {
  <div class="app">
    <header class="bar">
      <h1><Icon name={icons.languages}/>{say(:brand)}</h1>
    </header>
    <main>
      <div class="editor">
        <FactsPanel/>
        <Blocks/>
      </div>
      <Output/>
    </main>
    if press.sheet is some(sheet) { <PosterView id="printout" sheet={sheet}/> }
    <toasts.ToastList/>
    <tooltips.Tooltips/>
  </div>
}
