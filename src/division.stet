// Divides a whole number of parts among weights, exactly.
//
// Lay the weights end to end, stretch them to cover the parts, and round each boundary down. Two
// neighbors share a boundary, so no part is lost or counted twice. A share depends only on three
// sums, so nothing has to be recomputed when some other weight changes.

pub data Division { parts: Int, total_weight: Int } where parts > 0 and total_weight > 0

// Returns how many parts the first `weight` of the total gets.
pub fn Division.boundary(self, weight: Int) -> Int {
  require 0 <= weight <= @total_weight
  claim result == weight * @parts / @total_weight

  Int(i128(weight) * @parts / @total_weight)
}

// Returns how many parts a weight gets, given the sum of the weights that come before it.
pub fn Division.share(self, before: Int, weight: Int) -> Int {
  require before >= 0, weight >= 0, before + weight <= @total_weight

  @boundary(before + weight) - @boundary(before)
}

// Returns the position, among the weights, that this part belongs to.
pub fn Division.position_of(self, part: Int) -> Int {
  require 0 <= part < @parts
  claim 0 <= result < @total_weight
  claim result * @parts / @total_weight <= part < (result + 1) * @parts / @total_weight

  Int((i128(part + 1) * @total_weight - 1) / @parts)
}
