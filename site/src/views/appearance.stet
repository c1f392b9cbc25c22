// Chooses a notice's color, and the numerals of its Arabic dates and times.
import ../desk
import ../phrases { Say, say }
import ../rules/digits { Numerals }
import ../rules/notice { Ink }
import ./poster_view { color_of }

pub view Appearance() {
  <div class="appearance">
    <div class="inks" role="group" aria-label={say(:ink)}>
      for ink in Ink.all {
        <button
          class="plain"
          style.background-color={color_of(ink)}
          aria-label={say(name_of(ink))}
          aria-pressed={desk.notice.ink == ink}
          on.click={desk.apply(:set_ink(ink))}
        ></button>
      }
    </div>
    <div class="segmented" role="group" aria-label={say(:numerals)}>
      for numerals in Numerals.all {
        <button
          class="small"
          data-tip={say(:numerals)}
          aria-pressed={desk.notice.numerals == numerals}
          on.click={desk.apply(:set_numerals(numerals))}
        >
          {numerals.write("123")}
        </button>
      }
    </div>
  </div>
}

table name_of(ink: Ink) -> Say {
  :teal  => :teal
  :blue  => :blue
  :red   => :red
  :black => :black
}
