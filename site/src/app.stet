import site
import widgets/dialog
import widgets/toasts
import widgets/tooltips
import ./desk
import ./exports
import ./keys
import ./phrases { say }
import ./press
import ./rules/notice { Notice }
import ./rules/pair { Pair }
import ./rules/shelf { Shelf }
import ./rules/starters
import ./rules/versions { Version }
import ./views/blocks { Blocks }
import ./views/facts_panel { FactsPanel }
import ./views/output { Output }
import ./views/poster_view { PosterView }
import ./views/top_bar { TopBar }

// The only opt-out is in press.stet, and it adds no script.
const config = site.Config { base: "./", permissions: [:script_reads(:by_opt_out, :only_text)] }

// Nothing on the page gets around the check that each export makes. `address_of_drawing` is listed
// because the compiler has to assume that its opt-out could do anything.
claim never uses Window.print except [exports.print_poster, press.address_of_drawing]
claim never uses Clipboard.write except [exports.copy_message, press.address_of_drawing]

claim never uses Files.download except [
  exports.download_picture,
  exports.download_draft,
  press.address_of_drawing,
]

// A line is only edited or confirmed through `Notice.apply`, whose claims say what that does.
claim never uses Pair.write except [Notice.apply]
claim never uses Pair.confirm except [Notice.apply]

// Only the page's own wording is confirmed from the start: the example's, and a new block's title.
claim never uses Pair.ready_made except [Notice.apply, starters.example]

// A version is only made by `Shelf.post`, whose claims say when.
claim never uses Version.new except [Shelf.post]

view Page() {
  <div class="app" on.keydown={keys.press(event)} on.beforeinput={keys.before_input(event)}>
    <TopBar/>
    <main>
      <div class="editor">
        if desk.is_unreadable {
          <p class="alert warning" role="alert">{say(:unreadable)}</p>
        }
        <FactsPanel/>
        <Blocks/>
      </div>
      <Output/>
    </main>
    if press.sheet is some(sheet) { <PosterView id="printout" sheet={sheet}/> }
    <dialog.ConfirmDialog/>
    <toasts.ToastList/>
    <tooltips.Tooltips/>
  </div>
}
