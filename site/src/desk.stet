// The notice that's being edited, which is saved in the browser at every change.
import locale
import storage
import time
import extra/undo { History }
import ./rules/notice { Change, Notice }
import ./rules/shelf { Filed, Shelf }
import ./rules/starters
import ./rules/versions { Edition, Version }

var first_visit = Shelf(starters.example_in_progress(today()))

live store =
  storage.slot("notices", @first_visit, area: :unsent, on.outside_change: follow_other_tab())

var open_id = @store.value.last_used
var history = History<Notice>.new(max_steps: 200)
var last_change: Change? = none

// The open notice as this tab last saved it, which is what the history leads back from.
var last_saved: Filed? = none

// The version that was chosen to compare with, which lapses when any tab posts another.
data Choice { id: Int, version_count: Int, number: Int }

var choice: Choice? = none

live chosen = if @choice is some(it) and it.id == @open.id and it.version_count == @versions.size {
  it.number
} else {
  none
}

pub live notices = @store.value.notices
pub live open = @store.value.find(@open_id)
pub live notice = @open.notice
pub live versions = @open.versions
pub live edition = Edition(@notice, @versions, chosen: @chosen)
pub live is_unreadable = @store.is_unreadable
pub live can_undo = @history.can_undo()
pub live can_redo = @history.can_redo()

pub fn today() -> time.Date { locale.local_date(Clock.now()) else time.date(Clock.now()) }

pub fn apply(change: Change) {
  id = @open.id
  catch_up()
  before = copy @open
  @store.change(saved => saved.change(id, it => it.apply(change)))
  @last_saved = @open
  if @notice == before.notice { return }
  if not (@last_change is some(last) and is_same_field(last, change)) {
    @history.record(before.notice)
  }

  @last_change = change
}

// A run of typing in one field is one step to undo.
fn is_same_field(a: Change, b: Change) -> Bool {
  match (a, b) {
    (:write(id, language, _), :write(next_id, next_language, _)) =>
      id == next_id and language == next_language
    (:enter_fact(name, _), :enter_fact(next_name, _)) => name == next_name
    else => false
  }
}

pub type Posting = posted | overtaken | unsaved

pub fn post() -> Posting {
  (id, seen) = (@open.id, copy @notice)
  now = Clock.now()
  local = now + (locale.utc_offset(now) else panic("the device has a time zone"))
  catch_up()
  before = copy @store.value
  if not @store.change(saved => saved.post(id, seen, time.date(local), time.time_of_day(local))) {
    return :overtaken
  }

  // A reload would forget a version that wasn't saved, and its number would go on other words.
  if @store.has_failed {
    @store.set(before)
    return :unsaved
  }

  // Typing on in the same field is a new step, so that Undo comes back to what was posted.
  @last_change = none
  :posted
}

pub fn compare_with(number: Int) {
  @choice = Choice { id: @open.id, version_count: @versions.size, number }
}

pub fn step_back() {
  catch_up()
  var version = copy @notice
  if @history.undo(edit version) { restore(version) }
}

pub fn step_forward() {
  catch_up()
  var version = copy @notice
  if @history.redo(edit version) { restore(version) }
}

fn restore(version: Notice) {
  id = @open.id
  @store.change(saved => saved.change(id, it => it = copy version))
  @last_saved = @open
  @last_change = none
}

pub fn switch_to(id: Int) {
  @open_id = id
  @choice = none
  @store.change(saved => saved.last_used = id)
  forget_history()
}

pub fn start(added: Notice) { switch_to(@store.change(saved => saved.add(added))) }

pub fn start_draft(added: Notice, its_versions: List<Version>) {
  switch_to(@store.change(saved => saved.add_draft(added, its_versions)))
}

pub fn delete(id: Int) {
  @store.change(saved => saved.delete(id))
  switch_to(@open.id)
}

// News of another tab's save may still be on its way.
fn catch_up() {
  @store.read_again()
  follow_other_tab()
}

fn follow_other_tab() {
  // If that tab has deleted this one's notice, this one stays with the notice that it shows now.
  @open_id = @open.id

  // If it has changed this notice, an Undo here would erase its work.
  if @open.id != @last_saved?.id or @notice != @last_saved?.notice { forget_history() }
}

fn forget_history() {
  @history.clear()
  @last_change = none
}
