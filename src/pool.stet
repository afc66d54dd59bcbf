// The positions 0..size, each of which can be used once. Finding the first unused one from some
// position on takes next to no time, however many have been used.

// `skips[i]` is i if i is unused. Otherwise it's a later position, and all before that are used.
pub type Pool { skips: List<Size> }
  claim every position, skip in @skips { skip >= position }

pub fn Pool.new(size: Size) -> Pool { Pool { skips: List.filled_by(size, position => position) } }

pub fn Pool.first_unused(edit self, from: Size) -> Size? {
  claim if result is some(found) { found >= from }

  var position = from
  while @skips.get(position) is some(skip) {
    if skip == position { return position }

    // Halve the path for the next search.
    if @skips.get(skip) is some(further) { @skips[position] = further }
    position = @skips[position]
  }

  none
}

pub fn Pool.mark_used(edit self, position: Size) { @skips[position] = position + 1 }
