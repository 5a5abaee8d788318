type Digit = Int where 0 <= it <= 9

test "a whole number has one seed however it's written, and its neighbors have others" (
  first: u64,
  more: List<Digit>,
) {
  digits = "{first}" + more.map(digit => "{digit}").join("")
  seed = seed_for(digits) else panic("{digits} is a whole number")
  expect seed_for("00{digits}") == seed and seed_for("+{digits}") == seed
  expect seed_for("-{digits}") is not none and seed_for("-00{digits}") == seed_for("-{digits}")
  expect seed_for("{digits}1") != seed_for("-{digits}1")
  expect seed_for("{digits}1") != seed_for("{digits}2")
  expect seed_for("1{digits}") != seed_for("2{digits}")
}

test "long numbers that end alike don't share a seed" {
  var seeds = Set<Int?>()
  for length in 20..220 {
    seeds.add(seed_for("9".repeat(length)))
    seeds.add(seed_for("1" + "0".repeat(length)))
  }

  expect seeds.size == 400
}
