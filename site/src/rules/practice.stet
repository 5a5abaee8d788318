// An address such as /?seed=7 always opens with the same tunes and cards, so its game is practice.

// The seed for the number that an address gives, or none if that isn't a whole number.
pub fn seed_for(number: Str) -> Int? {
  claim never panics
  claim (result is not none) == is_whole_number(number)

  // A number that fits is its own seed, so a deal that has been shared stays as it is.
  claim if number.to_int() is some(small) { result == small }

  number.to_int()
}

spec fn is_whole_number(text: [u8]) -> Bool {
  digits = if text.starts_with("-") or text.starts_with("+") { text[1..] } else { text }
  not digits.is_empty() and (every digit in digits { '0' <= digit <= '9' })
}
