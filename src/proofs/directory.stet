// A lemma about finding an item's zone.
part of directory

pub proof fn Directory.zone_is_found(self, positions: [Int], index: Int) {
  spec zone = positions[index] / 65_536

  require is_rising(positions), @fits(positions), 0 <= index < positions.size, positions[index] >= 0

  claim zone <= @ends.size
  claim every b, count in @ends { (count <= index) == (b < zone) }
}
