// Switches between the office's notices, and passes drafts to and from colleagues as files.
import icons { Icon }
import uploads
import widgets/dialog
import widgets/menus
import widgets/toasts
import ../desk
import ../exports
import ../phrases { page_language, say }
import ../rules/draft
import ../rules/notice { Notice }
import ../rules/starters
import ../rules/versions

pub view NoticesMenu() {
  <menus.Menu class="ghost current" aria-label={say(:notices)}>
    view label() {
      <span>{title_of(desk.notice)}</span> <Icon name={icons.chevron_down}/>
    }
    for filed in desk.notices.reversed() {
      <menus.RadioItem checked={filed.id == desk.open.id} on.click={desk.switch_to(filed.id)}>
        <span class="title">{title_of(filed.notice)}</span>
        if date_of(filed.notice) is some(date) { <small class="muted">{date}</small> }
        if not versions.is_final(filed.notice, filed.versions) {
          <span class="badge warning">{say(:draft)}</span>
        }
      </menus.RadioItem>
    }
    <hr/>
    <menus.MenuItem on.click={desk.start(starters.blank())}>
      <Icon name={icons.file_plus}/>{say(:new_notice)}
    </menus.MenuItem>
    <menus.MenuItem on.click={duplicate()}>
      <Icon name={icons.copy_icon}/>{say(:duplicate)}
    </menus.MenuItem>
    <menus.MenuItem on.click={exports.download_draft(desk.notice, desk.versions)}>
      <Icon name={icons.download}/>{say(:save_draft)}
    </menus.MenuItem>
    <menus.MenuItem on.click={ask_to_delete()}>
      <Icon name={icons.trash_2}/>{say(:delete_notice)}
    </menus.MenuItem>
  </menus.Menu>
  <uploads.FileButton
    class="ghost"
    aria-label={say(:open_draft)}
    accept=".json"
    on.files={for file in value { open_draft(file) }}
  >
    <Icon name={icons.folder_open}/><span class="wide-only">{say(:open_draft)}</span>
  </uploads.FileButton>
}

fn title_of(notice: Notice) -> Text {
  notice.title(page_language()) else notice.title(page_language().other()) else say(:untitled)
}

// Its date tells one month's distribution from the next.
fn date_of(notice: Notice) -> Text? {
  fact = try notice.facts.first_where(it => it.kind == :date)
  (try fact.value()).spelled(page_language(), notice.numerals)
}

fn duplicate() {
  desk.start(copy desk.notice)
  toasts.show(say(:duplicated))
}

action ask_to_delete() {
  skip if running

  id = desk.open.id
  question = say(:delete_question(title_of(desk.notice)))
  is_sure = await dialog.confirm(
    question,
    detail: say(:delete_detail),
    accept: say(:delete),
    is_destructive: true,
  )
  if is_sure { desk.delete(id) }
}

action open_draft(file: File) {
  queue if running

  if await Files.read_text(file) is some(text) and draft.from_file(text) is some((notice, posted)) {
    desk.start_draft(notice, posted)
  } else {
    toasts.show(say(:not_a_draft), kind: :error)
  }
}
