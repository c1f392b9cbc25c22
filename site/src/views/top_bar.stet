// The bar along the top of the page.
import icons { Icon }
import ../desk
import ../phrases { page_language, say }
import ./notices_menu { NoticesMenu }

pub view TopBar() {
  <header class="bar">
    <h1><Icon name={icons.languages}/><span class="wide-only">{say(:brand)}</span></h1>
    <NoticesMenu/>
    <button
      class="ghost icon history end"
      aria-label={say(:undo)}
      data-tip={say(:undo)}
      disabled={not desk.can_undo}
      on.click={desk.step_back()}
    >
      <Icon name={icons.undo_2}/>
    </button>
    <button
      class="ghost icon history"
      aria-label={say(:redo)}
      data-tip={say(:redo)}
      disabled={not desk.can_redo}
      on.click={desk.step_forward()}
    >
      <Icon name={icons.redo_2}/>
    </button>
    // A plain host goes by the file's name, and Stet's own server goes by the query.
    match page_language() {
      :english => <a class="button" lang="ar" href="./index.ar.html?lang=ar">"عربي"</a>
      :arabic => <a class="button" lang="en" href="./index.html?lang=en">"English"</a>
    }
  </header>
}
