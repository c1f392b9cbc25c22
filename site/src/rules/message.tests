import ./helpers { example, example_saying }

test "the English message has every block, and no invisible marks" {
  expect compose(example(), :english) == """
    Winter kit distribution
    Free of charge: 5 blankets and a heater for each registered family

    When:
    Tuesday 9 March 2027
    From 9:00 am to 2:30 pm

    Where:
    Mafraq community centre, gate 2
    For help, call +962 6 555 0123

    What to bring:
    - Your registration certificate
    - ID for everyone over 18
    """
}

test "the Arabic message has the same facts, with its phone number held left to right" {
  expect compose(example(), :arabic).lines() == [
    "توزيع مستلزمات الشتاء",
    "مجانًا: ٥ بطانيات ومدفأة لكل أسرة مسجلة",
    "",
    "الموعد:",
    "الثلاثاء ٩ آذار ٢٠٢٧",
    "من ٩:٠٠ صباحًا إلى ٢:٣٠ ظهرًا",
    "",
    "المكان:",
    "المركز المجتمعي في المفرق، البوابة ٢",
    "للمساعدة اتصلوا على " + "\u{200f}\u{202d}+962 6 555 0123\u{202c}\u{200f}",
    "",
    "ما يجب إحضاره:",
    "- شهادة التسجيل",
    "- إثبات شخصية لكل من تجاوز ١٨ عامًا",
  ]
}

test "an Arabic line that begins in Latin letters still runs from the right" {
  expect compose(example_saying("UNHCR office", "UNHCR مكتب"), :arabic).contains("\n\u{200f}UNHCR")
}

test "parts are counted at the limits of both encodings" {
  expect [0, 160, 161, 306, 307].map(size => cost("a".repeat(size)).parts) == [0, 1, 2, 2, 3]
  expect [70, 71, 134, 135].map(size => cost("م".repeat(size)).parts) == [1, 2, 2, 3]
  expect [80, 81, 153].map(size => cost("€".repeat(size)).parts) == [1, 2, 3]
  expect cost("📦".repeat(36)).parts == 2
  expect cost("Don’t " + "a".repeat(65)) == Cost { characters: 71, parts: 2, outside_gsm: '’' }
}
