# Reviews

## 8 January 2027, at 98205d2

I read the code and its claims, and drove the built page in Chromium, reading the order of digits
from where they're drawn. I tried:
- Poster-only lines in messages, corrections, copies and drafts, and blocks that share a title or lines.
- 13 phone numbers, typed and shared, in 47 Arabic settings each. Only bug 3 came of that.
- Two tabs posting at once, two devices, a reload, full storage, and storage cut short. Drafts that
  were old, cut short, or opened twice. Undo, `@`, and odd dates.
- Print, the picture, Copy and the link, with markup and emoji in a line, and the Arabic page at 360 wide.
- 550 posted notices, 200 lines, and a line with 500 numbers or 300 phones. A keystroke took under
  half a second, and the slowest paste two seconds.

### Bugs, worst first

Each starts from the first visit's notice, with its date set to 12 January 2027 and the Arabic gate
line brought up to ٤ and confirmed. Confirm each line that you write. All four end under "Ready to
export". "Shows" means what's drawn, from left to right.

**1. A correction gives one session's new hours as if they were another's.**
- Input: add a Schedule block, leave its title as `When`, and give it these two lines. Switch both to
  Poster only, and post version 1. The texts have one `When:`, for Tuesday from 9:00 to 2:30.

  | English | Arabic |
  |-|-|
  | `Late collection: Thursday 14 January` | `الاستلام المتأخر: الخميس ١٤ كانون الثاني` |
  | `From 10:00 am to 12:00 pm` | `من ١٠:٠٠ صباحًا إلى ١٢:٠٠ ظهرًا` |

  Change the second to `From 3:00 pm to 5:00 pm` and `من ٣:٠٠ مساءً إلى ٥:٠٠ مساءً`, and post version 2.
- Right: a correction that can't be taken for a change to Tuesday, whose hours are as they were. The
  ticket on versions gave blocks whole "so that no time is sent without its day", and README.md
  already tells two blocks of one title apart when one has moved.
- Did: this is the whole English correction, and the Arabic has the same lines. A family that goes
  by its texts comes on Tuesday at 3:00, after the distribution has closed. The page says only that
  one poster-only line is sent.

      Update, version 2: Winter kit distribution

      When:
      From 3:00 pm to 5:00 pm

**2. A cancelled session is announced as if only its restriction were lifted.**
- Input: add two Schedule blocks, with no line poster only. Post version 1, remove Schedule 3, and
  post version 2.

  | Block | English | Arabic |
  |-|-|-|
  | Schedule 2 | `Wednesday 13 January` | `الأربعاء ١٣ كانون الثاني` |
  | | `From 3 to 5 pm` | `من ٣ إلى ٥ مساءً` |
  | Schedule 3 | `{date}` | `{التاريخ}` |
  | | `From 3 to 5 pm` | `من ٣ إلى ٥ مساءً` |
  | | `Women only` | `للنساء فقط` |

- Right: the correction shows that Tuesday afternoon has gone, since "a correction leaves out no
  change". Without the `Women only` line it gives every block for that very reason.
- Did: this is the whole correction, and the Arabic has the same lines. It reads as if Tuesday
  afternoon were now open to everyone. Nothing on the poster is labelled.

      Update, version 2: Winter kit distribution

      No longer applies:
      Women only

**3. A phone number comes out of order in Arabic, straight after a Latin word in brackets.**
- Input: set the helpline to `(06) 400 8000`. Write Address line 2 as `Call (UNHCR):{helpline}` and
  `اتصلوا بالمفوضية (UNHCR):{الهاتف}`, with no space after the colon.
- Right: it shows `(06) 400 8000`. SPEC.md says that phone numbers keep their digit order inside
  right-to-left text, and none of README.md's limits covered this.
- Did: the poster, the Arabic message and the editor show `400 8000 (06)`, with no flag or note. On
  the poster, `(+962) 79 555 0123` has its code after the number, and `+962 6 555 0123` shows as
  `962 6 555 0123+`. Typed numbers do the same, and so do numbers straight after `(WhatsApp)` or
  `[SMS]`. With a space before the number, it's right.

**4. Hours and dates run backward in English after an Arabic name.**
- Input: write Address line 1 as `Zaatari (الزعتري) 9:00 - 14:00` and `الزعتري ٩:٠٠ - ١٤:٠٠`.
- Right: the English shows `9:00 - 14:00`, as it does `9 - 14`. README.md said that a range with
  spaces around its dash is kept from the left there.
- Did: the poster and the English message show `14:00 - 9:00`, with no flag. On the poster,
  `12/1 - 14/1` shows as `14/1 - 12/1`. `1,001 - 1,500` and `01 - 50` are reversed too.

### For the owner to decide

I saw each of these. They follow README.md or a ticket, but could hurt someone. Some were accepted
as limits in earlier tickets.

Corrections:
- **A poster-only line is still sent if it changes,** and listed under `No longer applies:` if it's
  removed, though the ticket says that it no longer goes out. Removing a poster-only `Free of charge`
  line tells every family that it no longer applies, and isn't counted in the page's note.
- **Switching a line back off brings no correction,** so families who have had the text never get it.
- **An edit doesn't say what it replaces.** With two `When` blocks, changing Wednesday to Thursday
  sends the Thursday block alone. Nothing says whether Tuesday or Wednesday is off.
- **A cancelled block whose lines are all elsewhere shows only by its absence** from a correction
  that gives every other block.
- **Blocks that are added apart are taken for each other, as lines are.** The original gains a Zarqa
  address and posts it. A colleague's draft gains an Irbid one, and is opened here and posted. The
  correction gives Irbid, and never says that Zarqa has gone.

No flag, or a wrong order:
- **Only a fact's first mention is compared.** `Men {opens} to {closes}. Women {opens} to {closes}`
  isn't flagged when the Arabic swaps the women's times.
- **Only the numbers are compared.** There's no flag for `9:00 am` beside `٩:٠٠ مساءً`, `1/2` beside
  `١-٢`, `-5` beside `٥`, or `10` beside `١٠.٠٠٠`, which some write for ten thousand.
- **These still run from the right in Arabic:** `79-5550123`, `*123*4`, `079_555_0123`,
  `[06] 555 0123`, `00962 79 {helpline}` and `{helpline}/0124 - 24`. A case number such as
  `199-12C01234` shows as `12C01234-199`. In English, `150-412` is reversed after an Arabic name.
- **A date that has passed is warned of only on its card,** and not beside the exports.

Versions and saved work:
- **One number can go on two wordings.** Two devices each posted a version 2, for gates 6 and 7, and
  opening one's draft on the other gave no warning. A draft saved before version 1 opens beside
  version 2 as ready to export, with the old gate, and offers Post version 1.
- **A tab that still has the previous page turns the switches off** when it saves, with no warning.
- **Storage that's cut short hides every notice and version.** The page says so until the next edit,
  and has no way to get them back.
- **A reload opens the notice that any tab used last,** so someone may go on in the wrong one.
