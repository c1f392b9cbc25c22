{
  "site/src/phrases.Say.heading: Heading": "الترويسة",
  "site/src/phrases.Say.brand: Notices": "الإعلانات",
  "site/src/phrases.Say.english: English": "الإنجليزية",
  "site/src/phrases.Say.arabic: Arabic": "العربية",
  "site/src/phrases.Say.undo: Undo": "تراجع",
  "site/src/phrases.Say.redo: Redo": "إعادة",
  "site/src/phrases.Say.cancel: Cancel": "إلغاء",
  "site/src/phrases.Say.notices: Notices menu": "قائمة الإعلانات",
  "site/src/phrases.Say.unreadable: The notices saved in this browser couldn’t be read, so this is the example.": "تعذّرت قراءة الإعلانات المحفوظة في هذا المتصفح، لذا يظهر الإعلان التجريبي.",
  "site/src/phrases.Say.untitled: Untitled notice": "إعلان بلا عنوان",
  "site/src/phrases.Say.draft: Draft": "مسودة",
  "site/src/phrases.Say.new_notice: New notice": "إعلان جديد",
  "site/src/phrases.Say.duplicate: Make a copy": "إنشاء نسخة",
  "site/src/phrases.Say.duplicated: You’re now editing the copy.": "النسخة الجديدة مفتوحة الآن للتعديل.",
  "site/src/phrases.Say.save_draft: Save draft to a file": "حفظ المسودة في ملف",
  "site/src/phrases.Say.open_draft: Open a draft": "فتح مسودة",
  "site/src/phrases.Say.not_a_draft: That file isn’t a draft from this page.": "هذا الملف ليس مسودة من هذه الصفحة.",
  "site/src/phrases.Say.delete_notice: Delete this notice": "حذف هذا الإعلان",
  "site/src/phrases.Say.delete_question: Delete “{title}”?": "حذف «\u2068{title}\u2069»؟",
  "site/src/phrases.Say.delete_detail: This can’t be undone.": "لا يمكن التراجع عن الحذف.",
  "site/src/phrases.Say.delete: Delete": "حذف",
  "site/src/phrases.Say.shared_facts: Shared facts": "المعلومات المشتركة",
  "site/src/phrases.Say.facts_hint: Enter each one once, and both languages follow it.": "أدخل كل معلومة مرة واحدة لتظهر في اللغتين.",
  "site/src/phrases.Say.date: Date": "تاريخ",
  "site/src/phrases.Say.time: Time": "وقت",
  "site/src/phrases.Say.phone: Phone number": "رقم هاتف",
  "site/src/phrases.Say.value_of: Value of {fact}": "قيمة {fact}",
  "site/src/phrases.Say.remove: Remove {item}": "إزالة {item}",
  "site/src/phrases.Say.used_in: {n, plural, =0 {Not used yet} one {In # line} other {In # lines}}": "{n, plural, zero {لم تُستخدم بعد} one {في سطر واحد} two {في سطرين} few {في # أسطر} many {في # سطرًا} other {في # سطر}}",
  "site/src/phrases.Say.not_a_phone: This isn’t a phone number.": "هذا ليس رقم هاتف.",
  "site/src/phrases.Say.miscounted: This number has too few or too many digits.": "خانات هذا الرقم ناقصة أو زائدة.",
  "site/src/phrases.Say.not_a_date: Write the year in full.": "اكتب السنة كاملة.",
  "site/src/phrases.Say.date_passed: This date has passed.": "هذا التاريخ مضى.",
  "site/src/phrases.Say.add_fact: Add a fact": "إضافة معلومة",
  "site/src/phrases.Say.add: Add": "إضافة",
  "site/src/phrases.Say.fact_kind: Kind": "النوع",
  "site/src/phrases.Say.name_in: Name in {language}": "الاسم باللغة {language}",
  "site/src/phrases.Say.bad_name: Each name has to be filled in, with no braces.": "يجب كتابة الاسمين، ومن دون أقواس معقوفة.",
  "site/src/phrases.Say.name_taken: Another fact has that name.": "هذا الاسم مستخدم لمعلومة أخرى.",
  "site/src/phrases.Say.blocks: Blocks": "الأقسام",
  "site/src/phrases.Say.schedule: Schedule": "المواعيد",
  "site/src/phrases.Say.address: Address": "المكان",
  "site/src/phrases.Say.checklist: Checklist": "قائمة المتطلبات",
  "site/src/phrases.Say.title_of: {block} title": "عنوان {block}",
  "site/src/phrases.Say.line_of: {block} line {n}": "السطر {n} من {block}",
  "site/src/phrases.Say.field: {line} in {language}": "{line} باللغة {language}",
  "site/src/phrases.Say.lines_of: Lines of {block}": "أسطر {block}",
  "site/src/phrases.Say.add_line: Add a line": "إضافة سطر",
  "site/src/phrases.Say.add_block: Add a block": "إضافة قسم",
  "site/src/phrases.Say.no_blocks: This notice has no blocks yet. A heading is a good place to start.": "لا أقسام في هذا الإعلان بعد. ابدأ بالترويسة.",
  "site/src/phrases.Say.mention_in_both: Add a fact to both languages": "إضافة معلومة إلى اللغتين",
  "site/src/phrases.Say.poster_only: Poster only": "للملصق فقط",
  "site/src/phrases.Say.stale: Stale": "غير محدّث",
  "site/src/phrases.Say.to_confirm: To confirm": "بانتظار التأكيد",
  "site/src/phrases.Say.behind: The {edited} has changed. Does the {stale} still match?": "تغيّرت النسخة {edited}. هل ما زالت النسخة {stale} مطابقة لها؟",
  "site/src/phrases.Say.both_changed: Both languages have changed. Do they match?": "تغيّر النص في اللغتين. هل النصان متطابقان؟",
  "site/src/phrases.Say.newly_written: This line is new. Do the two languages match?": "هذا سطر جديد. هل النصان متطابقان؟",
  "site/src/phrases.Say.unwritten: This line is still empty.": "هذا السطر ما زال فارغًا.",
  "site/src/phrases.Say.untranslated: The {language} is missing.": "النسخة {language} لم تُكتب بعد.",
  "site/src/phrases.Say.unknown_fact: {typed} isn’t a shared fact.": "\u2068{typed}\u2069 ليست معلومة مشتركة.",
  "site/src/phrases.Say.no_value: {fact} needs a value, under Shared facts.": "أدخل قيمة \u2068{fact}\u2069 في المعلومات المشتركة.",
  "site/src/phrases.Say.left_out: The {language} leaves out {fact}.": "النسخة {language} لا تذكر \u2068{fact}\u2069.",
  "site/src/phrases.Say.numbers_differ: The numbers differ.": "الأرقام مختلفة.",
  "site/src/phrases.Say.only_in: Only the {language} has {list}.": "في النسخة {language} وحدها: {list}.",
  "site/src/phrases.Say.numbers_reordered: The same numbers come in a different order.": "الأرقام نفسها وردت بترتيب مختلف.",
  "site/src/phrases.Say.facts_reordered: The same shared facts come in a different order.": "المعلومات المشتركة نفسها وردت بترتيب مختلف.",
  "site/src/phrases.Say.typed_phone: A phone number can look reversed as you type, but readers will see {number}.": "قد يظهر رقم الهاتف معكوسًا أثناء الكتابة، لكن القراء سيرونه هكذا: {number}.",
  "site/src/phrases.Say.range_advice: If it’s a range, write it with إلى.": "إن كان نطاقًا من الأرقام فاكتبه بكلمة «إلى».",
  "site/src/phrases.Say.confirm: Confirm": "تأكيد",
  "site/src/phrases.Say.confirm_anyway: Confirm anyway": "تأكيد رغم ذلك",
  "site/src/phrases.Say.labeled: {action}: {item}": "{action}: {item}",
  "site/src/phrases.Say.poster: Poster": "الملصق",
  "site/src/phrases.Say.text_messages: Text messages": "الرسائل النصية",
  "site/src/phrases.Say.preview: Preview": "المعاينة",
  "site/src/phrases.Say.ready: Ready to export": "جاهز للتصدير",
  "site/src/phrases.Say.flagged: {n, plural, one {# confirmed line has} other {# confirmed lines have}} numbers that differ.": "الأرقام مختلفة في {n, plural, zero {# سطر مؤكد} one {سطر مؤكد واحد} two {سطرين مؤكدين} few {# أسطر مؤكدة} many {# سطرًا مؤكدًا} other {# سطر مؤكد}}.",
  "site/src/phrases.Say.flagged_facts: {n, plural, one {# confirmed line has} other {# confirmed lines have}} shared facts in a different order.": "ترتيب المعلومات المشتركة مختلف في {n, plural, zero {# سطر مؤكد} one {سطر مؤكد واحد} two {سطرين مؤكدين} few {# أسطر مؤكدة} many {# سطرًا مؤكدًا} other {# سطر مؤكد}}.",
  "site/src/phrases.Say.miscounted_fact: {fact} has too few or too many digits.": "خانات الرقم \u2068{fact}\u2069 ناقصة أو زائدة.",
  "site/src/phrases.Say.blocked: {n, plural, =0 {There’s nothing to export yet} one {# line needs attention before export} other {# lines need attention before export}}": "{n, plural, zero {لا شيء للتصدير بعد} one {تلزم مراجعة سطر واحد قبل التصدير} two {تلزم مراجعة سطرين قبل التصدير} few {تلزم مراجعة # أسطر قبل التصدير} many {تلزم مراجعة # سطرًا قبل التصدير} other {تلزم مراجعة # سطر قبل التصدير}}",
  "site/src/phrases.Say.ink: Poster colour": "لون الملصق",
  "site/src/phrases.Say.teal: Teal": "أخضر مزرق",
  "site/src/phrases.Say.blue: Blue": "أزرق",
  "site/src/phrases.Say.red: Red": "أحمر",
  "site/src/phrases.Say.black: Black": "أسود",
  "site/src/phrases.Say.numerals: Numerals for Arabic dates and times": "أرقام التواريخ والأوقات في النص العربي",
  "site/src/phrases.Say.too_long: This is too long for an A4 sheet, so it will print very small.": "الإعلان أطول من ورقة A4، لذا سيُطبع بخط صغير جدًا.",
  "site/src/phrases.Say.too_wide: Part of a line is too long to break, so it will print very small. Split it with commas or new lines.": "في أحد الأسطر جزء طويل لا يمكن تقسيمه، لذا سيُطبع بخط صغير جدًا. قسّمه بفواصل أو بأسطر جديدة.",
  "site/src/phrases.Say.show_me: Show me": "اعرض السطر",
  "site/src/phrases.Say.print: Print or save as PDF": "طباعة أو حفظ PDF",
  "site/src/phrases.Say.picture: Download picture": "تنزيل صورة",
  "site/src/phrases.Say.picture_failed: This browser couldn’t make the picture. Print it or save it as a PDF instead.": "تعذّر إنشاء الصورة في هذا المتصفح. اطبع الملصق أو احفظه بصيغة PDF.",
  "site/src/phrases.Say.copy_text: Copy": "نسخ",
  "site/src/phrases.Say.send: Open in Messages": "فتح في الرسائل",
  "site/src/phrases.Say.copied: The {language} message is copied.": "تم نسخ الرسالة {language}.",
  "site/src/phrases.Say.copy_failed: This browser wouldn’t copy it. Select the message and copy it yourself.": "تعذّر النسخ في هذا المتصفح. حدد الرسالة وانسخها يدويًا.",
  "site/src/phrases.Say.draft_message: DRAFT. Don’t send this.": "مسودة. لا ترسلها.",
  "site/src/phrases.Say.lines_left_out: {n, plural, one {# poster-only line is} other {# poster-only lines are}} left out.": "{n, plural, zero {لم يُستبعد أي سطر} one {استُبعد سطر واحد لأنه للملصق فقط} two {استُبعد سطران لأنهما للملصق فقط} few {استُبعدت # أسطر لأنها للملصق فقط} many {استُبعد # سطرًا لأنها للملصق فقط} other {استُبعد # سطر لأنها للملصق فقط}}.",
  "site/src/phrases.Say.nothing_to_send: There’s nothing to send.": "لا يوجد ما يمكن إرساله.",
  "site/src/phrases.Say.sms_cost: {size, plural, one {# character} other {# characters}}, {parts, plural, one {# SMS part} other {# SMS parts}}": "عدد الأحرف: {size, number}، أجزاء الرسالة: {parts, number}",
  "site/src/phrases.Say.costly: Because of “{sign}”, each part holds less than half as much.": "بسبب «\u2068{sign}\u2069» يتسع كل جزء لأقل من نصف الأحرف.",
  "site/src/phrases.Say.costly_invisible: Because of an invisible character, each part holds less than half as much.": "بسبب رمز غير مرئي يتسع كل جزء لأقل من نصف الأحرف.",
  "site/src/phrases.Say.costly_phone: A phone number has no word on its line, so a mark keeps it in order. A word on that line would make the message cheaper.": "في أحد الأسطر رقم هاتف بلا أي كلمة، لذا أُضيفت علامة تحفظ ترتيبه. إضافة كلمة إلى ذلك السطر تقلّل كلفة الرسالة.",
  "site/src/phrases.Say.post: Post version {n}": "نشر النسخة {n}",
  "site/src/phrases.Say.posted: Version {n} is posted.": "نُشرت النسخة {n}.",
  "site/src/phrases.Say.post_overtaken: Another tab has just posted or changed this.": "نُشر هذا الإعلان أو عُدّل للتو في تبويب آخر.",
  "site/src/phrases.Say.post_unsaved: It couldn’t be saved, so it wasn’t posted.": "تعذّر الحفظ، فلم يُنشر الإعلان.",
  "site/src/phrases.Say.needs_posting: Post it again to export": "انشره من جديد لتصديره",
  "site/src/phrases.Say.changed_since: It has changed since version {n} was posted.": "تغيّر الإعلان بعد نشر النسخة {n}.",
  "site/src/phrases.Say.unchanged_since: It reads as version {n}, which is posted.": "يطابق النسخة {n} المنشورة.",
  "site/src/phrases.Say.changes_since: Changes since": "التغييرات منذ",
  "site/src/phrases.Say.version: Version {n}": "النسخة {n}",
  "site/src/phrases.Say.nothing_differs: Nothing differs from version {n}.": "لا شيء يختلف عن النسخة {n}.",
  "site/src/phrases.Say.correction: Correction": "التصحيح",
  "site/src/phrases.Say.no_correction: There’s no correction to send.": "لا يوجد تصحيح لإرساله.",
  "site/src/phrases.Say.sent_anyway: {n, plural, one {# poster-only line is} other {# poster-only lines are}} sent here, so that no change is left out.": "يتضمن التصحيح {n, plural, zero {# سطر} one {سطرًا واحدًا} two {سطرين} few {# أسطر} many {# سطرًا} other {# سطر}} مما خُصّص للملصق فقط، كي لا يسقط منه أي تغيير.",
  "site/src/phrases.Say.correction_copied: The {language} correction is copied.": "تم نسخ رسالة التصحيح {language}.",
  "site/src/phrases.Say.versions: Versions": "النسخ المنشورة",
  "site/src/phrases.Say.posted_at: posted {day} at {hour}": "نُشرت في {day}، الساعة {hour}",
  "deps/extra/sortable/sortable.Say.sortable_handle: Move {row}": "نقل {row}",
  "deps/extra/sortable/sortable.Say.sortable_lifted: Picked up {row}, {at} of {count} in {list}. The arrow keys move it, Space drops it, and Escape cancels.": "تم التقاط {row}، في الموضع {at} من {count} في {list}. الأسهم للتحريك، والمسافة للإفلات، وEscape للإلغاء.",
  "deps/extra/sortable/sortable.Say.sortable_moved: {row} is {at} of {count} in {list}.": "{row} في الموضع {at} من {count} في {list}.",
  "deps/extra/sortable/sortable.Say.sortable_dropped: Dropped {row}, {at} of {count} in {list}.": "تم إفلات {row} في الموضع {at} من {count} في {list}.",
  "deps/extra/sortable/sortable.Say.sortable_canceled: Canceled. {row} is back at {at} of {count} in {list}.": "تم الإلغاء وإرجاع {row} إلى الموضع {at} من {count} في {list}.",
  "deps/extra/sortable/sortable.Say.sortable_gone: {row} is no longer in {list}.": "تمت إزالة {row} من {list}.",
  "deps/extra/zoomable/buttons.Say.zoom_in: Zoom in": "تكبير",
  "deps/extra/zoomable/buttons.Say.zoom_out: Zoom out": "تصغير",
  "deps/extra/zoomable/buttons.Say.zoom_fit: Show all": "إظهار الكل",
  "document: Arabic and English Notices": "إعلانات بالعربية والإنجليزية",
  "text: This page changed before you could answer “{text}”": "تغيّرت الصفحة قبل أن تجيب عن «{text}»",
  "text: Your changes couldn't be saved on this device.": "تعذّر حفظ تعديلاتك على هذا الجهاز.",
  "text: Enter the year in full.": "اكتب السنة كاملة.",
  "text: That wasn't saved, because this has changed since you opened it. Please check it and try again.": "لم يتم الحفظ لأن المحتوى تغيّر بعد فتحه. راجعه وحاول مرة أخرى.",
  "text: A change wasn't kept, because its item has been closed, replaced or removed.": "لم يُحفظ أحد التعديلات لأن عنصره أُغلق أو استُبدل أو أُزيل.",
  "text: Dismiss": "إغلاق",
  "text: This isn't valid.": "هذه القيمة غير صالحة.",
  "text: Some of what you typed was missed while the form was busy. Please check the form before you send it.": "ضاع بعض ما كتبته أثناء انشغال النموذج. راجعه قبل إرساله.",
  "text: The form was busy, so it didn't take what you typed: “{text}”": "كان النموذج مشغولًا فلم يستقبل ما كتبته: «{text}»",
  "text: The form was busy, so your last press didn't count.": "كان النموذج مشغولًا فلم تُحتسب ضغطتك الأخيرة.",
  "text: That could be two numbers. Write {whole} or {decimal}.": "قد يُقرأ هذا على أنه أحد رقمين. اكتب {whole} أو {decimal}.",
  "text: You typed {typed}, which this field would take for {value}.": "كتبت {typed}، وسيقرؤه هذا الحقل على أنه {value}.",
  "text: This is required.": "هذا الحقل مطلوب.",
  "text: Choose one of the options.": "اختر أحد الخيارات.",
  "text: This page has changed, and your text may not have been saved. You had typed: “{text}”": "تغيّرت الصفحة وربما لم يُحفظ نصك. كنت قد كتبت: «{text}»",
  "text: Something went wrong.": "حدث خطأ.",
  "text: Suggestions": "اقتراحات",
  "text: Cancel": "إلغاء",
  "text: OK": "موافق",
  "text: Notifications": "الإشعارات",
  "text: This page did not load fully.": "لم يكتمل تحميل الصفحة.",
  "text: This browser is too old for this page, so parts of it may not work.": "هذا المتصفح قديم، لذا قد لا تعمل بعض أجزاء الصفحة.",
  "text: Reload": "إعادة التحميل",
  "text: (what you haven't saved will be lost)": "(سيضيع ما لم تحفظه)"
}
