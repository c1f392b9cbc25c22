import ./helpers { example, typewriter }
import ./lines { Setting }
import ./wording

fn broken(text: Str, characters: Int) -> List<Line> {
  setting = Setting { language: :english, size: 20, is_bold: false, room: characters * 10 }
  break_lines(wording.fill(text, :english, example().facts, :eastern), setting, typewriter)
}

fn read_back(set: [Line]) -> List<Text> {
  set.map(line => line.words.map(word => word.text).join(""))
}

test "lines are filled, and end where the writer ended them" {
  expect read_back(broken("one two three four\nfive", 10))
    == ["one two ", "three ", "four ", "five"]
  expect broken("", 10) == []
}

test "facts and phone numbers aren't split, or parted from their punctuation" {
  expect read_back(broken(`Call 079 555 0123, or come at {opens}.`, 16))
    == ["Call ", "079 555 0123, ", "or come at ", "9:00 am."]
}

test "a phone number that has a slash or a spaced plus isn't split" {
  phone = each("06/400 8000", "06 / 400 8000/1", "+ 962 79 555 0123")
  expect read_back(broken("Call {phone} now", 8)) == ["Call ", "{phone} ", "now"]
}

test "a word that's too wide gets smaller type" {
  expect broken("see " + "w".repeat(20), 10).map(line => line.size) == [20, 10]
}

test "breaking loses no text, and no line is wider than its room" (sizes: List<u8>, room: u8) {
  text = sizes.map(size => "a".repeat(size % 30 + 1)).join(" ")
  set = broken(text, room)
  expect read_back(set).join("") == text
  expect set.all(line => line.words.sum(typewriter) * line.size <= Int(room) * 1000)
}
