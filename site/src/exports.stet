// The ways in which a notice leaves the page. Each final export asks for itself whether it may go.
import browser
import widgets/toasts
import ./desk
import ./phrases { language_name, say }
import ./press
import ./rules/draft
import ./rules/language { Language }
import ./rules/message
import ./rules/notice { Notice }
import ./rules/poster { Poster }
import ./rules/review
import ./rules/versions { Edition, Version }

pub fn print_poster() {
  claim before Window.print() { is_final(press.sheet, desk.edition) }
  claim before Window.print() { is_made_from(desk.edition, desk.notice, desk.versions) }
  claim if old is_final(press.sheet, desk.edition) { Window.print called }

  if final_sheet() is not none { Window.print() }
}

// Makes a picture of the poster, to send by WhatsApp or the like.
pub fn download_picture() {
  claim before press.address_of_drawing() { is_final(press.sheet, desk.edition) }
  claim before press.address_of_drawing() { is_made_from(desk.edition, desk.notice, desk.versions) }
  claim before Files.download(_) { press.address_of_drawing called }

  sheet = final_sheet() else return

  // The drawing is taken before the first wait, so that an edit made meanwhile can't get into it.
  drawing = press.address_of_drawing()
  if (await press.photograph(drawing, sheet.height) catch _ { none }) is some(picture) {
    Files.download(File([picture], "{sheet.edition.notice.file_name()}.png", type: "image/png"))
  } else {
    toasts.show(say(:picture_failed), kind: :error)
  }
}

spec fn is_final(drawn: Poster?, edition: Edition) -> Bool {
  may_go(edition) and drawn is some(sheet) and sheet.edition == edition and not sheet.is_draft
}

// It's ready, and is either its latest version or has never been posted.
spec fn may_go(edition: Edition) -> Bool {
  review.is_ready(edition.notice) and (edition.is_posted() or edition.version_count == 0)
}

spec fn is_made_from(edition: Edition, notice: Notice, posted: [Version]) -> Bool {
  edition.notice == notice and edition.is_final == versions.is_final(notice, posted)
}

// Print and the picture take the sheet as it's drawn, which is only laid out after each change.
fn final_sheet() -> Poster? {
  sheet = try press.sheet
  is_current = sheet.edition == desk.edition and not sheet.is_draft
  if is_current and desk.edition.is_final { sheet } else { none }
}

pub fn copy_message(kind: message.Kind, language: Language) {
  claim before Clipboard.write(text) {
    may_go(old desk.edition) and message.text_of(old desk.edition, kind, language) == text
  }

  claim before Clipboard.write(_) { old is_made_from(desk.edition, desk.notice, desk.versions) }

  if not desk.edition.is_final { return }
  if await Clipboard.write(message.text_of(desk.edition, kind, language) else return) {
    name = language_name(language)
    toasts.show(
      say(if kind == :full { :copied(name) } else { :correction_copied(name) }),
      kind: :success,
    )
  } else {
    toasts.show(say(:copy_failed), kind: :error)
  }
}

pub fn message_link(edition: Edition, kind: message.Kind, language: Language) -> Href? {
  claim if result is some(link) {
    may_go(edition)
      and message.text_of(edition, kind, language) is some(text)
      and link == Href.sms("", body: text)
  }

  if not edition.is_final { return none }
  Href.sms("", body: try message.text_of(edition, kind, language))
}

// A draft is for a colleague to work on, so it needn't be ready. What's stale in it stays stale.
pub fn download_draft(notice: Notice, versions: [Version]) {
  Files.download(
    File([draft.to_file(notice, versions)], "{notice.file_name()}.json", type: "application/json")
  )
}
