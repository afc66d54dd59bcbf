type Position = Int where 0 <= it <= 9

test "a pool agrees with a plain list of what's left" (starts: List<Position>) {
  var pool = Pool.new(8), left = List.filled_by(8, position => position)
  for from in starts {
    found = pool.first_unused(from)
    expect found == left.first_where(position => position >= from)
    if found is some(used) {
      pool.mark_used(used)
      left.retain(position => position != used)
    }
  }
}
