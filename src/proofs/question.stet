// Why the running order misses no question that could be put, and keeps a contest's two in rank.
part of question

proof fn no_turn_means_stuck(slate: Slate, order: [Size], parent: Size?) {
  require is_complete(slate, order, parent)
  require every position in 0..order.size { not has_turn(slate, order, position) }
  claim is_stuck(slate, parent)
}

// If the challenger came ahead of the holder too, the holder would have had its turn.
proof fn holder_is_ahead(slate: Slate, order: [Size], position: Int, holder: Size) {
  require 0 <= position < order.size, order[..position].has(holder)
  require can_meet(slate, holder, order[position])
  require every ahead in 0..position { not has_turn(slate, order, ahead) }
  claim keeps_rank(slate, order, :contest(holder, order[position]))
}
