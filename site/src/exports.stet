// The ways in which a notice leaves the page. Each final export asks for itself whether it's ready.
import browser
import json
import widgets/toasts
import ./phrases { language_name, say }
import ./press
import ./rules/language { Language }
import ./rules/message
import ./rules/notice { Notice }
import ./rules/review

pub fn print_poster(notice: Notice) {
  claim before Window.print() { review.is_ready(notice) }

  if review.is_ready(notice) { Window.print() }
}

// Makes a picture of the poster, to send by WhatsApp or the like.
pub fn download_picture(notice: Notice) {
  claim before Files.download(_) { review.is_ready(notice) }

  if not review.is_ready(notice) { return }
  if (await press.photograph() catch _ { none }) is some(picture) {
    Files.download(File([picture], "{notice.file_name()}.png", type: "image/png"))
  } else {
    toasts.show(say(:picture_failed), kind: :error)
  }
}

pub fn copy_message(notice: Notice, language: Language) {
  claim before Clipboard.write(_) { review.is_ready(notice) }

  if not review.is_ready(notice) { return }
  if await Clipboard.write(message.compose(notice, language)) {
    toasts.show(say(:copied(language_name(language))), kind: :success)
  } else {
    toasts.show(say(:copy_failed), kind: :error)
  }
}

pub fn message_link(notice: Notice, language: Language) -> Href? {
  if review.is_ready(notice) { Href.sms("", body: message.compose(notice, language)) } else { none }
}

// A draft is for a colleague to work on, so it needn't be ready. What's stale in it stays stale.
pub fn download_draft(notice: Notice) {
  Files.download(File([json.encode(notice)], "{notice.file_name()}.json", type: "application/json"))
}
