// The order in which contestants' names are listed.
import unicode

// Runs of digits go by value, so 13 comes before 129. Names that tie, like 07 and 7, keep their
// order.
pub fn sorted(names: [Text]) -> List<Text> {
  claim is_permutation(result, names)

  names.sorted_by(name => sort_key(name))
}

// A run of digits sorts among other characters as a 0 does, and among other runs by its length and
// then by its digits. It's never made into a number, since it may be too long for one.
fn sort_key(name: Str) -> List<Int> {
  var key = List<Int>()
  for run in name.char_list().chunks_by(char => unicode.is_digit(char)) {
    digits = run.filter_map(char => unicode.digit_value(char))
    if digits.is_empty() {
      key += run.map(char => Int(char))
    } else {
      leading_zeros = digits.find_where(digit => digit != 0) else digits.size
      key.extend([Int('0'), digits.size - leading_zeros])
      key.extend(digits[leading_zeros..])
    }
  }

  key
}
