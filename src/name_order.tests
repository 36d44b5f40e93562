fn in_order(names: Str) -> Text { sorted(names.split('|').map(name => "{name}")).join("|") }

test in_order {
  "129 Solver|13 Solver|2 Solver"              => "2 Solver|13 Solver|129 Solver"
  "Table 10 seat 1|Table 9 seat 10|Table 9 seat 2" => "Table 9 seat 2|Table 9 seat 10|Table 10 seat 1"
  "010|9|007 Zed|7 Abe|00"                     => "00|7 Abe|007 Zed|9|010"
  "07|7"                                       => "07|7"
  "100000000000000000000|99999999999999999999" => "99999999999999999999|100000000000000000000"
  "١٢٩|١٣"                                     => "١٣|١٢٩"
  "abe|Zoe|12|(late)"                          => "(late)|12|Zoe|abe"
}

test "numbered names are in the order of their numbers" (numbers: List<u32>) {
  expect sorted(numbers.map(number => "No. {number}.txt"))
    == numbers.sorted().map(number => "No. {number}.txt")
}

test "names with no digits are in the order that they always were" (names: List<Text>) {
  plain = names.filter(name => not name.chars.any(char => unicode.is_digit(char)))
  expect sorted(plain) == plain.sorted()
}
