test set_number {
  "set-000001"      => 1
  "set-1000000"     => 1_000_000
  "set-1"           => none
  "set-+00001"      => none
  "set--00001"      => none
  "set-000001.bak"  => none
  ".unfinished-set" => none
  "ACTIVE"          => none
}

test "a set's name gives its number back" (number: Size) {
  expect set_number(set_name(number)) == number
}
