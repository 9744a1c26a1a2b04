// When two keys make one number.

const second_digit_ms = 900.0

// The number that a 1 makes with the next key, or none if that key stands alone. `number` is what
// it writes by itself.
pub fn after_one(number: Int, pause_ms: F64, is_noting: Bool, pans: Int) -> Int? {
  // With Notes on, a key stands alone however fast it comes.
  claim if is_noting { result is none }

  // A 1 is never given up for a number that's too large for the level.
  claim if result is some(made) { made <= pans }

  if is_noting or pause_ms >= second_digit_ms { return none }

  // As a second digit, the key for 10 is a plain 0.
  joined = if number == 10 { 10 } else { 10 + number }
  if joined <= pans { joined } else { none }
}

expect [10, 1, 2, 3, 11, 12].filter_map(number => after_one(number, 899.0, false, 12))
  == [10, 11, 12]

expect after_one(2, 900.0, false, 12) is none
