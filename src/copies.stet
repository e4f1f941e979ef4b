// Turns the repeated copies in one burst into at most one frame.
import ./frame { Bits, Frame, bit_count, has_valid_checksum, sensor_of }

// Returns the frame that most of the sender's valid copies agree on. If every copy is damaged, it
// tries to repair them, and the checksum judges the repair too.
pub fn agreed_frame(copies: [Bits]) -> Frame? {
  spec own_copies = senders_copies(copies)

  // No other copies can outvote those, and if they're evenly split they give nothing.
  claim if result is some(chosen) and not own_copies.is_empty() {
    is_majority(chosen.bits, own_copies)
  }

  // A frame that has such a majority is never thrown away.
  claim if own_copies.any(bits => is_majority(bits, own_copies)) { result is not none }

  // Valid copies that agree with each other are read, whatever another sensor adds to them.
  claim if copies.first_where(bits => has_valid_checksum(bits)) is some(first)
      and copies.all(
        bits => bits == first or not has_valid_checksum(bits) or sensor_of(bits) != sensor_of(first)
      ) {
    result?.bits == first
  }

  claim if copies.is_empty() { result is none }

  own = senders_copies(copies)
  prove if copies.first_where(bits => has_valid_checksum(bits)) is some(first) { own.has(first) }
  prove every bits in own { copies.has(bits) and has_valid_checksum(bits) }
  if own.is_empty() { return Frame.of(try vote_on_each_bit(copies)) }
  leader = only_candidate(own)
  if 2 * own.count(bits => bits == leader) > own.size { Frame.of(leader) } else { none }
}

// The first valid copy says whose burst it is. A second sensor that starts before this one has
// finished loses its preamble, so its copies arrive as if they were more of these.
fn senders_copies(copies: [Bits]) -> List<Bits> {
  first = copies.first_where(bits => has_valid_checksum(bits)) else return []
  copies.filter(bits => has_valid_checksum(bits) and sensor_of(bits) == sensor_of(first))
}

spec fn is_majority(bits: Bits, copies: [Bits]) -> Bool {
  2 * copies.count(other => other == bits) > copies.size
}

// Boyer and Moore's vote: copies that differ cancel in pairs, and only a majority is sure to be
// left. It takes one pass, since a transmitter that's stuck on can send any number of copies.
fn only_candidate(copies: [Bits]) -> Bits {
  claim every bits: Bits {
    if is_majority(bits, copies) { bits == result }
  }

  var leader: Bits = 0, lead = 0
  for seen, next in copies {
    invariant 0 <= lead <= seen and every bits: Bits {
      2 * copies[..seen].count(other => other == bits)
        <= seen + (if bits == leader { lead } else { -lead })
    }

    if lead == 0 { leader = next }
    lead += if next == leader { 1 } else { -1 }
  }

  leader
}

// Returns none if the vote on any bit is a tie.
fn vote_on_each_bit(copies: [Bits]) -> Bits? {
  var voted: u64 = 0
  for place in 0..bit_count {
    ones = copies.count(bits => ((bits >> place) & 1) == 1)
    if 2 * ones == copies.size { return none }
    if 2 * ones > copies.size { voted |= 1 << place }
  }

  voted
}
