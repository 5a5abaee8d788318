// An address such as /?seed=7 always opens with the same tunes and cards, so its game is practice.
import fnv

const sign_or_zero = ascii_set("+-0")

// The seed for the number that an address gives, or none if that isn't a whole number.
pub fn seed_for(number: Str) -> Int? {
  claim never panics
  claim (result is not none) == is_whole_number(number)

  // A number that fits is its own seed, so a deal that has been shared stays as it is.
  claim if number.to_int() is some(small) { result == small }

  number.parse_int() catch e {
    match e {
      :malformed => return none
      :too_large => hash_of(number)
    }
  }
}

// A plus sign and leading zeros make no difference, just as with a short number.
fn hash_of(number: [u8]) -> Int {
  digits = number[number.skip(0, sign_or_zero)..]
  hash = fnv.hash_64(digits, earlier: fnv.hash_64(if number.starts_with("-") { "-" } else { "+" }))
  Int(hash >> 1)
}

spec fn is_whole_number(text: [u8]) -> Bool {
  digits = if text.starts_with("-") or text.starts_with("+") { text[1..] } else { text }
  not digits.is_empty() and (every digit in digits { '0' <= digit <= '9' })
}
