// Keeps the poster laid out, by measuring its words in the fonts that this device has.
import browser
import ./desk
import ./rules/lines { Word, measured_size }
import ./rules/poster { Poster, lay_out, sheet_width }

pub const fonts: Literal = "'Segoe UI', 'Noto Sans', 'Noto Sans Arabic', Arial, sans-serif"

pub var sheet: Poster? = none

task follow_the_notice {
  restart on desk.edition

  pen = OffscreenCanvas(1, 1).get_context("2d") else panic("a new canvas has a 2D context")
  @sheet = lay_out(desk.edition, word => width_of(word, pen))
}

fn width_of(word: Word, pen: OffscreenCanvasRenderingContext2D) -> Int {
  pen.font = "{if word.is_bold { 700 } else { 400 }} {measured_size}px {fonts}"
  pen.measure_text(word.text).width.ceil().to_int() else panic("a width is finite")
}

// Returns the drawing as a PNG.
pub fn photograph(address: ObjectUrl, height: Int) -> Blob? {
  image = document.create_element("img")
  image.src = address
  await image.decode()
  URL.revoke_object_url(address)

  canvas = OffscreenCanvas(sheet_width, height)
  (try canvas.get_context("2d")).draw_image(image, 0, 0, sheet_width, height)
  await canvas.convert_to_blob(type: "image/png")
}

// An SVG could hold a script, so this needs an opt-out. This one is safe, since the page drew it,
// and whatever was typed is only text in it.
pub fn address_of_drawing() -> ObjectUrl {
  drawing = XMLSerializer().serialize_to_string(document.element("svg#printout"))
  URL.any_create_object_url(Blob([drawing], type: "image/svg+xml"))
}
