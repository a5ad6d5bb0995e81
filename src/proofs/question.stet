// Why the running order misses no question that could be put.
part of question

proof fn no_turn_means_stuck(slate: Slate, order: [Size]) {
  require is_complete(slate, order)
  require every position in 0..order.size { not has_turn(slate, order, position) }
  claim is_stuck(slate)

  prove every a in 0..slate.fates.size, b in 0..slate.fates.size { not can_meet(slate, a, b) } by {
    if order.find(a) is some(first) and order.find(b) is some(second) {
      prove not has_turn(slate, order, first) and not has_turn(slate, order, second)
    }
  }
}
