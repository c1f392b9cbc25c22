# Reviews

Bugs 1, 2, 3, 5 and 7 have since been fixed. README.md has 4, 6 and 8 under Limits.

## 8 January 2027, at 98205d2

I read the code and its claims, and drove the built page in Chromium, reading the order of digits
from where they're drawn. I tried:
- Poster-only lines in messages, corrections, copies and drafts, and blocks that share a title or lines.
- 13 phone numbers, typed and shared, in 47 Arabic settings each. Only bug 3 came of that.
- Two tabs posting at once, two devices, a reload, full storage, and storage cut short. Drafts that
  were old, cut short, or opened twice. Undo, `@`, and odd dates.
- Print, the picture, Copy and the link, with markup and emoji in a line, and the Arabic page at 360 wide.
- 550 posted notices, 200 lines, and a line with 500 numbers or 300 phones. A keystroke took under
  half a second, and the slowest paste two seconds.

### Bugs, worst first

Each starts from the first visit's notice, with its date set to 12 January 2027 and the Arabic gate
line brought up to ٤ and confirmed. Confirm each line that you write. All four end under "Ready to
export". "Shows" means what's drawn, from left to right.

**1. A correction gives one session's new hours as if they were another's.**
- Input: add a Schedule block, leave its title as `When`, and give it these two lines. Switch both to
  Poster only, and post version 1. The texts have one `When:`, for Tuesday from 9:00 to 2:30.

  | English | Arabic |
  |-|-|
  | `Late collection: Thursday 14 January` | `الاستلام المتأخر: الخميس ١٤ كانون الثاني` |
  | `From 10:00 am to 12:00 pm` | `من ١٠:٠٠ صباحًا إلى ١٢:٠٠ ظهرًا` |

  Change the second to `From 3:00 pm to 5:00 pm` and `من ٣:٠٠ مساءً إلى ٥:٠٠ مساءً`, and post version 2.
- Right: a correction that can't be taken for a change to Tuesday, whose hours are as they were. The
  ticket on versions gave blocks whole "so that no time is sent without its day", and README.md
  already tells two blocks of one title apart when one has moved.
- Did: this is the whole English correction, and the Arabic has the same lines. A family that goes
  by its texts comes on Tuesday at 3:00, after the distribution has closed. The page says only that
  one poster-only line is sent.

      Update, version 2: Winter kit distribution

      When:
      From 3:00 pm to 5:00 pm

**2. A cancelled session is announced as if only its restriction were lifted.**
- Input: add two Schedule blocks, with no line poster only. Post version 1, remove Schedule 3, and
  post version 2.

  | Block | English | Arabic |
  |-|-|-|
  | Schedule 2 | `Wednesday 13 January` | `الأربعاء ١٣ كانون الثاني` |
  | | `From 3 to 5 pm` | `من ٣ إلى ٥ مساءً` |
  | Schedule 3 | `{date}` | `{التاريخ}` |
  | | `From 3 to 5 pm` | `من ٣ إلى ٥ مساءً` |
  | | `Women only` | `للنساء فقط` |

- Right: the correction shows that Tuesday afternoon has gone, since "a correction leaves out no
  change". Without the `Women only` line it gives every block for that very reason.
- Did: this is the whole correction, and the Arabic has the same lines. It reads as if Tuesday
  afternoon were now open to everyone. Nothing on the poster is labelled.

      Update, version 2: Winter kit distribution

      No longer applies:
      Women only

**3. A phone number comes out of order in Arabic, straight after a Latin word in brackets.**
- Input: set the helpline to `(06) 400 8000`. Write Address line 2 as `Call (UNHCR):{helpline}` and
  `اتصلوا بالمفوضية (UNHCR):{الهاتف}`, with no space after the colon.
- Right: it shows `(06) 400 8000`. SPEC.md says that phone numbers keep their digit order inside
  right-to-left text, and none of README.md's limits covered this.
- Did: the poster, the Arabic message and the editor show `400 8000 (06)`, with no flag or note. On
  the poster, `(+962) 79 555 0123` has its code after the number, and `+962 6 555 0123` shows as
  `962 6 555 0123+`. Typed numbers do the same, and so do numbers straight after `(WhatsApp)` or
  `[SMS]`. With a space before the number, it's right.

**4. Hours and dates run backward in English after an Arabic name.**
- Input: write Address line 1 as `Zaatari (الزعتري) 9:00 - 14:00` and `الزعتري ٩:٠٠ - ١٤:٠٠`.
- Right: the English shows `9:00 - 14:00`, as it does `9 - 14`. README.md said that a range with
  spaces around its dash is kept from the left there.
- Did: the poster and the English message show `14:00 - 9:00`, with no flag. On the poster,
  `12/1 - 14/1` shows as `14/1 - 12/1`. `1,001 - 1,500` and `01 - 50` are reversed too.

### For the owner to decide

I saw each of these. They follow README.md or a ticket, but could hurt someone. Some were accepted
as limits in earlier tickets.

Corrections:
- **A poster-only line is still sent if it changes,** and listed under `No longer applies:` if it's
  removed, though the ticket says that it no longer goes out. Removing a poster-only `Free of charge`
  line tells every family that it no longer applies, and isn't counted in the page's note.
- **Switching a line back off brings no correction,** so families who have had the text never get it.
- **An edit doesn't say what it replaces.** With two `When` blocks, changing Wednesday to Thursday
  sends the Thursday block alone. Nothing says whether Tuesday or Wednesday is off.
- **A cancelled block whose lines are all elsewhere shows only by its absence** from a correction
  that gives every other block.
- **Blocks that are added apart are taken for each other, as lines are.** The original gains a Zarqa
  address and posts it. A colleague's draft gains an Irbid one, and is opened here and posted. The
  correction gives Irbid, and never says that Zarqa has gone.

No flag, or a wrong order:
- **Only a fact's first mention is compared.** `Men {opens} to {closes}. Women {opens} to {closes}`
  isn't flagged when the Arabic swaps the women's times.
- **Only the numbers are compared.** There's no flag for `9:00 am` beside `٩:٠٠ مساءً`, `1/2` beside
  `١-٢`, `-5` beside `٥`, or `10` beside `١٠.٠٠٠`, which some write for ten thousand.
- **These still run from the right in Arabic:** `79-5550123`, `*123*4`, `079_555_0123`,
  `[06] 555 0123`, `00962 79 {helpline}` and `{helpline}/0124 - 24`. A case number such as
  `199-12C01234` shows as `12C01234-199`. In English, `150-412` is reversed after an Arabic name.
- **A date that has passed is warned of only on its card,** and not beside the exports.

Versions and saved work:
- **One number can go on two wordings.** Two devices each posted a version 2, for gates 6 and 7, and
  opening one's draft on the other gave no warning. A draft saved before version 1 opens beside
  version 2 as ready to export, with the old gate, and offers Post version 1.
- **A tab that still has the previous page turns the switches off** when it saves, with no warning.
- **Storage that's cut short hides every notice and version.** The page says so until the next edit,
  and has no way to get them back.
- **A reload opens the notice that any tab used last,** so someone may go on in the wrong one.

## 8 January 2027, at 037e0ff

A second review of the same code, looking where the first didn't. I drove the released page in
Chromium, with real keys and a real clipboard where they mattered. I tried:
- Ctrl+Z in fields, in a dialog and on an Arabic keyboard. Dates and times typed a key at a time,
  `@` in the middle of a line, composed input, and moving a block by keyboard.
- Some 70 hours, dates, amounts and lists that resemble a phone number, or stand beside one.
- Corrections after lines are merged. Deleting a posted notice, and getting it back from its draft.
  Drafts with a byte-order mark or CRLF, doubled, empty, or not drafts at all.
- Back after a change of language, blocked storage, three time zones, and Arabic and Persian browsers.
- A PDF's count of pages, high contrast, a short laptop screen, and a paste of 26,000 characters,
  which took under two seconds.

### Bugs, worst first

They're numbered on from the first review's, and start from the same notice. Confirm each line that
you write. All four end under "Ready to export". "Shows" means what's drawn, from left to right.

**5. Ctrl+Z puts the old helpline back, out of sight, in place of undoing the last step.**
- Input: at 1440 by 1000, select all of the helpline and paste `079 555 0199`. Scroll down and press
  the checklist's **Add a line**. Press Ctrl+Z. The empty line is still there, so remove it by hand.
- Right: Ctrl+Z takes the new line away, as the Undo button does, or else does nothing. The helpline
  stays as it was entered.
- Did: the helpline went back to `+962 6 555 0123`, with its field off the screen. Nothing was stale
  or flagged, and Copy gave the old number. It also happens when one digit was retyped, after
  removing a line and clicking in another, and in a copy that has just been made. Change the closing
  time and press Ctrl+Z in its field, and the time stays while the helpline goes back.

**6. After two lines are merged, the correction says that the day no longer applies.**
- Input: post version 1. Write Schedule line 2 as `{date}, from {opens} to {closes}` and
  `{التاريخ}، من {البداية} إلى {النهاية}`, remove Schedule line 1, and post version 2.
- Right: nothing withdraws Tuesday, since neither the day nor the hours have changed. README.md says
  that "no line is listed whose words are still there", though its fuller rule asks that they still
  be a whole line.
- Did: this is the whole correction, and the Arabic has the same lines. It ends as a cancellation
  would. Merged the other way, it withdraws `From 9:00 am to 2:30 pm`.

      Update, version 2: Winter kit distribution

      When:
      Tuesday 12 January 2027, from 9:00 am to 2:30 pm

      No longer applies:
      Tuesday 12 January 2027

**7. Hours with points, and ranges of dates, are taken for phone numbers and run backward in Arabic.**
- Input: write Schedule line 2 as these two rows, with Enter between them.

  | English | Arabic |
  |-|-|
  | `Men 8.30 - 11.30` | `الرجال ٨.٣٠ - ١١.٣٠` |
  | `Women 12.30 - 14.30` | `النساء ١٢.٣٠ - ١٤.٣٠` |

- Right: both Arabic rows have the opening time on the right, as `8:30 - 11:30` does. README.md's
  limit on ranges that are held as phone numbers is three digits and then four.
- Did: in the picture and the Arabic message, the women's row is right and the men's runs the other
  way, so from the right it reads 11.30 to 8.30. The poster makes it bold, and the note under the
  field calls it a phone number, with no advice on ranges. `9.30 - 2.30`, `7.500 - 12.500`,
  `28.1.2027 - 3.2.2027` and `12-1-2027 - 14-1-2027` do the same. Two more things follow:
  - A line of just `8.30 - 11.30` takes the English message from 2 parts to 5, and the page blames
    a phone number.
  - `Open 9.00 - 14.00` beside `الدوام من ٩ إلى ١٤` is flagged with "Only the English has 00 and 00",
    though README.md says that 9.00 is 9. With `to` for the dash, it isn't flagged.

**8. A gate's number becomes the first digit of the phone number after it.**
- Input: write Address line 2 as `Gate 4 - 079 555 0123` and `البوابة ٤ - ٠٧٩ ٥٥٥ ٠١٢٣`.
- Right: the ٤ stays beside `البوابة`, as it does before `{الهاتف}`, `٠٧٩٥٥٥٠١٢٣` or `+962 6 555 0123`.
- Did: the poster, the picture and the Arabic message show `4 - 079 555 0123` as one number, which
  the poster makes bold in both languages. In Arabic the word for gate is next to 0123, and the 4 is
  at the far end, where dialing begins. `4 - 06 555 0123` does the same.

### For the owner to decide

I saw each of these too.
- **The poster and the message can give a range in opposite orders.** In
  `ساعات الدوام في المركز هي 9:00-14:00`, the poster wraps just before the hours and shows
  `9:00-14:00`, while the message shows `14:00-9:00`. README.md allows it of a range that begins a
  line, but here nobody chose the break.
- **A single number also jumps over a name in the other language,** much as in bug 4. In
  `Go to مسجد النور, 12 January`, the 12 comes straight after `Go to`. In `بطاقة UNHCR، 2 صور`, the 2
  comes straight after `بطاقة`.
- **A number after a phone number and a space joins it,** so `٠٧٩ ٥٥٥ ٠١٢٣ ٩-٢` shows as one number,
  `079 555 0123 9-2`.
- **These have no flag or warning:** a closing time of 2:30 am after an opening at 9:00 am;
  `@helpline` typed out and not picked, which is printed as it is; the same English in both fields;
  and `From 9 to {closes}` beside `من {النهاية} إلى ٩`.
- **A pasted line separator (U+2028) is drawn as nothing** in the editor and the message's preview.
  Between `Gate 4` and `5 blankets`, it shows `Gate 45 blankets`. The poster has a space there.
