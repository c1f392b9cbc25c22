// Keeps the poster laid out, by measuring its words in the fonts that this device has.
import browser
import ./desk
import ./rules/lines { Word, measured_size }
import ./rules/poster { Poster, lay_out }

pub const fonts: Literal = "'Segoe UI', 'Noto Sans', 'Noto Sans Arabic', Arial, sans-serif"

pub var sheet: Poster? = none

task follow_the_notice {
  restart on desk.notice

  pen = OffscreenCanvas(1, 1).get_context("2d") else panic("a new canvas has a 2D context")
  @sheet = lay_out(desk.notice, word => width_of(word, pen))
}

fn width_of(word: Word, pen: OffscreenCanvasRenderingContext2D) -> Int {
  pen.font = "{if word.is_bold { 700 } else { 400 }} {measured_size}px {fonts}"
  pen.measure_text(word.text).width.ceil().to_int() else panic("a width is finite")
}
