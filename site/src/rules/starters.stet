// The notices that someone can start from.
import time { Date }
import ./facts { Fact }
import ./language { texts }
import ./notice { Block, BlockKind, Notice }
import ./pair { Pair }

// Has one block of each kind, and the facts that most distributions need.
pub fn blank() -> Notice {
  var notice = Notice {
    facts: [
      Fact { kind: :date, names: texts("date", "التاريخ"), entry: "" },
      Fact { kind: :time, names: texts("opens", "البداية"), entry: "" },
      Fact { kind: :time, names: texts("closes", "النهاية"), entry: "" },
      Fact { kind: :phone, names: texts("helpline", "الهاتف"), entry: "" },
    ],
  }

  for kind in BlockKind.all { notice.apply(:add_block(kind)) }
  notice
}

// A made-up distribution on next week's Tuesday, which is ready to export.
pub fn example(today: Date) -> Notice {
  var notice = Notice { facts: blank().facts }
  notice.apply(:enter_fact("date", "{today.monday().plus_days(8) else today}"))
  notice.apply(:enter_fact("opens", "09:00"))
  notice.apply(:enter_fact("closes", "14:30"))
  notice.apply(:enter_fact("helpline", "+962 6 555 0123"))
  add(edit notice, :heading, [
    ("Winter kit distribution", "توزيع مستلزمات الشتاء"),
    (
      "Free of charge: 5 blankets and a heater for each registered family",
      "مجانًا: ٥ بطانيات ومدفأة لكل أسرة مسجلة",
    ),
  ])
  add(edit notice, :schedule, [
    ("When", "الموعد"),
    (`{date}`, `{التاريخ}`),
    (`From {opens} to {closes}`, `من {البداية} إلى {النهاية}`),
  ])
  add(edit notice, :address, [
    ("Where", "المكان"),
    ("Mafraq community centre, gate 2", "المركز المجتمعي في المفرق، البوابة ٢"),
    (`For help, call {helpline}`, `للمساعدة اتصلوا على {الهاتف}`),
  ])
  add(edit notice, :checklist, [
    ("What to bring", "ما يجب إحضاره"),
    ("Your registration certificate", "شهادة التسجيل"),
    ("ID for everyone over 18", "إثبات شخصية لكل من تجاوز ١٨ عامًا"),
  ])
  notice
}

// A first visit begins with a change of gate that hasn't been translated, to show what that does.
pub fn example_in_progress(today: Date) -> Notice {
  var notice = example(today)
  gate = notice.blocks[2].lines[0].id
  notice.apply(:write(gate, :english, "Mafraq community centre, gate 4"))
  notice
}

// The first of the rows is the block's title.
fn add(edit notice: Notice, kind: BlockKind, rows: [(Str, Str)]) {
  first_id = notice.next_id()
  pairs =
    List.filled_by(rows.size, at => Pair.ready_made(first_id + at, texts(rows[at].0, rows[at].1)))
  notice.blocks.push(Block { kind, title: pairs[0], lines: pairs[1..] })
}
