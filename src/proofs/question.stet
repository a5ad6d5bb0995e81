// Why the running order misses no question that could be put.
part of question

proof fn no_turn_means_stuck(slate: Slate, order: [Size]) {
  require is_complete(slate, order)
  require every position in 0..order.size { not has_turn(slate, order, position) }
  claim is_stuck(slate)
}
