// A chance in whole percent. It only says 0 or 100 for a certainty.
pub fn percent(chance: F64) -> Int {
  if chance == 0.0 { return 0 }
  if chance == 1.0 { return 100 }
  (chance * 100.0).round().to_int_clamped(1, 99)
}
