// Why no two adopted amendments alter one clause.
part of results

// Among the first `count` amendments, the clause is altered at most once, and then by an adopted
// one that lists it. A later one that listed it too would be incompatible with that.
proof fn alter_once(state: State, id: Text, debate: Debate, count: Size, number: Int) {
  require state.has_words(id), state.debates.row(id) == debate, count <= debate.slate.fates.size
  claim adopted_changes(state, id, debate, count).count(change => change.alters(number)) <= 1
  claim if adopted_changes(state, id, debate, count).count(change => change.alters(number)) > 0 {
    any index in 0..count {
      debate.slate.fates[index] is :adopted and debate.slate.amendments[index].clauses.has(number)
    }
  }

  if count > 0 {
    last = count - 1
    alter_once(state, id, debate, last, number)
    prove adopted_changes(state, id, debate, count)
      == adopted_changes(state, id, debate, last)
        + if debate.slate.fates[last] is :adopted {
          current_changes(state, id, debate, last)
        } else {
          []
        }

    prove current_changes(state, id, debate, last).count(change => change.alters(number)) <= 1
    prove if current_changes(state, id, debate, last).count(change => change.alters(number)) > 0 {
      debate.slate.amendments[last].clauses.has(number)
    }
  }
}
