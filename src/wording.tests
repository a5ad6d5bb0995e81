import random

const original: List<Clause> = ["one", "two", "three"]

fn parse(changes: Str) -> List<Change> { json.decode<List<Change>>(changes) }

expect amended(original, []) == ["one", "two", "three"]

// Every clause may be struck, since only the citizens may end a motion.
expect amended(["one"], [:strike(Deletion { clause: 1 })]) == []

test "each change refers to the clause's number in the submitted motion" {
  changes = parse("""
    [\{"action":"insert","after":0,"text":"preamble"},
     \{"action":"strike","clause":1},
     \{"action":"insert","after":1,"text":"first"},
     \{"action":"insert","after":1,"text":"second"},
     \{"action":"replace","clause":3,"text":"THREE"}]
    """)
  expect amended(original, changes) == ["preamble", "first", "second", "two", "THREE"]
  expect targets_of(changes) == [1, 3]
}

test "changes have to fit the motion" {
  check_changes(original, parse(`[{"action":"insert","after":3,"text":"a"}]`))
  refused = each(
    `[{"action":"strike","clause":4}]`,
    `[{"action":"insert","after":4,"text":"a"}]`,
    `[{"action":"strike","clause":2},{"action":"replace","clause":2,"text":"a"}]`,
    `[{"action":"drop","change":1}]`,
    `[{"action":"strike","clause":2},{"action":"reword","change":1,"text":"a"}]`,
  )
  expect check_changes(original, parse(refused)) fails error.Error { status: 400, .. }
}

fn mixed_changes() -> List<Change> {
  parse("""
    [\{"action":"strike","clause":3},
     \{"action":"insert","after":2,"text":"new"},
     \{"action":"replace","clause":1,"text":"ONE"}]
    """)
}

test "a rewording keeps its change's place, and makes a strike a replacement" {
  revisions = parse("""
    [\{"action":"reword","change":3,"text":"c"},
     \{"action":"reword","change":1,"text":"a"},
     \{"action":"reword","change":2,"text":"b"}]
    """)
  expect amended(original, revised(mixed_changes(), revisions)) == ["c", "two", "b", "a"]
  expect freed_clauses(mixed_changes(), revisions) == []
}

test "each revision refers to the change's number as it was filed" {
  revisions = parse("""
    [\{"action":"drop","change":1},
     \{"action":"drop","change":2},
     \{"action":"reword","change":3,"text":"c"}]
    """)
  expect revised(mixed_changes(), revisions) == [:replace(Replacement { clause: 1, text: "c" })]
  expect freed_clauses(mixed_changes(), revisions) == [3]
}

test "revisions have to fit the parent" {
  check_revisions(mixed_changes(), parse(`[{"action":"drop","change":3}]`))
  refused = each(
    `[{"action":"drop","change":4}]`,
    `[{"action":"reword","change":4,"text":"a"}]`,
    `[{"action":"drop","change":2},{"action":"reword","change":2,"text":"a"}]`,
    `[{"action":"drop","change":2},{"action":"strike","clause":1}]`,
    `[{"action":"insert","after":1,"text":"a"}]`,
  )
  expect check_revisions(mixed_changes(), parse(refused)) fails error.Error { status: 400, .. }
}

type Treatment = keep | strike | replace
data Plan { treatment: Treatment, inserts: Bool }

test "the wording is right for any mix of changes, in any order" (plans: [Plan; 6], seed: u64) {
  var clauses = List<Clause>(), changes = List<Change>(), expected = List<Text>()
  for index, plan in plans {
    clause = index + 1
    clauses.push("old {clause}")
    match plan.treatment {
      :keep => expected.push("old {clause}")
      :strike => changes.push(:strike(Deletion { clause }))
      :replace => {
        changes.push(:replace(Replacement { clause, text: "new {clause}" }))
        expected.push("new {clause}")
      }
    }

    if plan.inserts {
      changes.push(:insert(Insertion { after: clause, text: "after {clause}" }))
      expected.push("after {clause}")
    }
  }

  var rng = random.new(seed)
  rng.shuffle(edit changes)
  expect amended(clauses, changes) == expected
}
