// A list is whole numbers with only spaced dashes between them, such as 101 - 102 - 103.
import ./dialing { complete_number_size, is_whole_jordanian, jordan }
import ./digits { is_digit, western }
import ./direction { is_right_to_left }
import ./groups { first_group, group_size, is_dash, is_space }

// How much of a run is a list such as 101 - 102 - 103, which Arabic reads from the right.
pub fn list_size(run: [Char]) -> Int? {
  claim if result is some(size) { 0 < size <= run.size and western(run[0]) is '1'..='9' }

  if run.first().map(western) is not some('1'..='9') { return none }
  words = run.split_where(is_space).filter(word => not word.is_empty())
  is_list = words.size > 1 and words.chunks(2).all(it => match it {
    [number, [dash]] => is_listed(number) and is_dash(dash)
    [number] => is_listed(number)
    else => false
  })

  is_local_number = words.map(word => word.size) == [3, 1, 4]
  is_962_number = first_group(run).starts_with(jordan) and is_whole_jordanian(run)
  if not is_list or is_local_number or is_962_number { return none }

  // Such a number may also come last.
  for at in 1..run.size {
    if is_space(run[at - 1]) and complete_number_size(run[at..]) == run.size - at { return at }
  }

  run.size
}

// A number that begins with 0 is more likely to be dialed than counted.
fn is_listed(word: [Char]) -> Bool { word.all(is_digit) and western(word[0]) != '0' }

// Where the list's first number begins, and each that follows one in Eastern digits.
pub fn numbers_to_set_off(list: [Char]) -> List<Int> {
  var starts = List<Int>(), needs_mark = true
  for at, char in list {
    if is_digit(char) and (at == 0 or is_space(list[at - 1])) {
      if needs_mark { starts.push(at) }
      needs_mark = list[at..at + group_size(list[at..])].any(is_right_to_left)
    }
  }

  starts
}
