import time { Date }
import ./language { texts }
import ./notice { Notice }
import ./starters

// The id of the example's line about the gate.
pub const gate = 7

// The example's distribution is on Tuesday 9 March 2027.
pub fn example() -> Notice { starters.example(Date { year: 2027, month: 3, day: 1 }) }

// The example, with the line about the gate rewritten and confirmed.
pub fn example_saying(english: Str, arabic: Str) -> Notice {
  var notice = example()
  notice.apply(:write(gate, :english, english))
  notice.apply(:write(gate, :arabic, arabic))
  notice.apply(:confirm(gate, texts(english, arabic)))
  notice
}
