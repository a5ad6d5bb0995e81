// Why no two adopted amendments alter one clause, and no two merged sub-amendments one change.
part of results

// Among the first `count` amendments, the clause is altered at most once, and then by an adopted
// one that still touches it. A later one that did too would be incompatible with that.
proof fn alter_once(state: State, id: Text, debate: Debate, count: Size, number: Int) {
  require state.has_words(id), state.debates.row(id) == debate, count <= debate.slate.fates.size
  claim adopted_changes(state, id, debate, count).count(change => change.alters(number)) <= 1
  claim if adopted_changes(state, id, debate, count).count(change => change.alters(number)) > 0 {
    any index in 0..count {
      debate.slate.fates[index] is :adopted and debate.slate.still_targets(index, number)
    }
  }

  if count > 0 {
    last = count - 1
    alter_once(state, id, debate, last, number)
    prove adopted_changes(state, id, debate, count)
      == adopted_changes(state, id, debate, last)
        + if debate.slate.fates[last] is :adopted {
          current_changes(state, id, debate, last)
        } else {
          []
        }

    if debate.slate.fates[last] is :adopted {
      contests_go_by_current_changes(state, id, debate, last, number)
    }
  }
}

// The same, for one of the parent's changes and its merged sub-amendments.
proof fn revise_once(
  state: State,
  id: Text,
  debate: Debate,
  parent: Size,
  count: Size,
  number: Int,
) {
  require state.has_words(id), state.debates.row(id) == debate, count <= debate.slate.fates.size

  spec revised_times = state.revisions_among(id, debate.slate, parent, count)
    .count(revision => revision.alters(number))
  claim revised_times <= 1
  claim if revised_times > 0 {
    any index in 0..count {
      debate.slate.is_merged_into(index, parent)
        and debate.slate.amendments[index].targets.has(number)
    }
  }

  if count > 0 {
    last = count - 1
    revise_once(state, id, debate, parent, last, number)
    prove state.revisions_among(id, debate.slate, parent, count)
      == state.revisions_among(id, debate.slate, parent, last)
        + if debate.slate.is_merged_into(last, parent) { state.words_of(id, last) } else { [] }
    prove state.words_of(id, last).count(revision => revision.alters(number)) <= 1
    prove if state.words_of(id, last).count(revision => revision.alters(number)) > 0 {
      debate.slate.amendments[last].targets.has(number)
    }
  }
}

// The parent's change to the clause is dropped just if a merged sub-amendment lists it as freed.
proof fn freed_by_merged(
  state: State,
  id: Text,
  debate: Debate,
  parent: Size,
  count: Size,
  number: Int,
) {
  require state.has_words(id), state.debates.row(id) == debate, count <= debate.slate.fates.size
  require 1 <= number <= 200

  spec filed = state.words_of(id, parent)
  claim drops_change_to(
    filed,
    state.revisions_among(id, debate.slate, parent, count),
    filed.size,
    number,
  )
    == any index in 0..count {
      debate.slate.is_merged_into(index, parent)
        and debate.slate.amendments[index].frees.has(number)
    }

  if count > 0 {
    last = count - 1
    freed_by_merged(state, id, debate, parent, last, number)
    prove state.revisions_among(id, debate.slate, parent, count)
      == state.revisions_among(id, debate.slate, parent, last)
        + if debate.slate.is_merged_into(last, parent) { state.words_of(id, last) } else { [] }
    if debate.slate.is_merged_into(last, parent)
        and state.proposals.row((id, parent)) is some(original)
        and state.proposals.row((id, last)) is some(sub) {
      prove debate.slate.amendments[last].frees.has(number)
        == frees(original.changes, sub.changes, number)
      frees_by_dropping(original.changes, sub.changes, number)
    }
  }
}
