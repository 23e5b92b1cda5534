// Reads numbers as people type them.
import unicode

// The digits can be any script's. A comma can only group them, so "2,5" isn't taken for 25.
pub fn whole_number(typed: Str) -> Int? {
  var plain = ""
  for char in unicode.trim(typed).replace("−", "-").chars {
    if unicode.digit_value(char) is some(digit) {
      plain.add("{digit}")
    } else {
      plain.push_char(char)
    }
  }

  groups = plain.split(',').list()
  if groups.size > 1 and not are_thousands(groups) { return none }
  groups.join("").to_int()
}

// As in 1,000,000, or in India 10,00,000.
fn are_thousands(groups: [Str]) -> Bool {
  first = groups[0].to_int() else return false
  first != 0
    and -999 <= first <= 999
    and groups[1..].all(group => group.size is 2 | 3)
    and groups[groups.size - 1].size == 3
}
