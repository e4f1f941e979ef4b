// Turns the repeated copies in one burst into at most one frame.
import ./frame { Bits, Frame, bit_count, has_valid_checksum }

// Returns the frame that most of the valid copies agree on. If every copy is damaged, it tries to
// repair them, and the checksum judges the repair too.
pub fn agreed_frame(copies: [Bits]) -> Frame? {
  spec valid_copies = copies.filter(bits => has_valid_checksum(bits))

  // Damaged copies can't outvote valid ones, and valid ones that are evenly split give nothing.
  claim if result is some(chosen) and not valid_copies.is_empty() {
    is_majority(chosen.bits, valid_copies)
  }

  // A frame that has such a majority is never thrown away.
  claim if valid_copies.any(bits => is_majority(bits, valid_copies)) { result is not none }

  valid = copies.filter(bits => has_valid_checksum(bits))
  if valid.is_empty() { return Frame.of(try vote_on_each_bit(copies)) }
  Frame.of(try valid.first_where(bits => 2 * valid.count(other => other == bits) > valid.size))
}

spec fn is_majority(bits: Bits, copies: [Bits]) -> Bool {
  2 * copies.count(other => other == bits) > copies.size
}

// Returns none if the vote on any bit is a tie.
fn vote_on_each_bit(copies: [Bits]) -> Bits? {
  var voted: u64 = 0
  for place in 0..bit_count {
    ones = copies.count(bits => ((bits >> place) & 1) == 1)
    if 2 * ones == copies.size { return none }
    if 2 * ones > copies.size { voted |= 1 << place }
  }

  voted
}
