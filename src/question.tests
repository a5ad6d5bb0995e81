import ./slate { Amendment }
import ./samples { admitted, amending, touching }

expect next_on_substance(Slate(), []) == :final_vote

test "the winner of a contest meets the next rival, and the last one left meets the text" {
  var slate = admitted([touching([1]), touching([1]), touching([1])])
  order: List<Size> = [2, 0, 1]
  expect next_on_substance(slate, order) == :contest(2, 0)
  slate.lose(2, :beaten(0))
  expect next_on_substance(slate, order) == :contest(0, 1)
  slate.lose(1, :beaten(0))
  expect next_on_substance(slate, order) == :amendment(0)
  slate.adopt(0)
  expect next_on_substance(slate, order) == :final_vote
}

test "two amendments that are only rivals of a third never meet each other" {
  var slate = admitted([touching([1]), touching([2]), touching([1, 2])])
  expect next_on_substance(slate, [0, 1, 2]) == :contest(0, 2)
  slate.lose(2, :beaten(0))
  expect next_on_substance(slate, [0, 1, 2]) == :amendment(0)
  slate.adopt(0)
  expect next_on_substance(slate, [0, 1, 2]) == :amendment(1)
}

test "an amendment doesn't meet its rival until what it needs is adopted" {
  var slate = admitted([touching([1]), touching([2]), touching([1], needs: [1])])
  expect next_on_substance(slate, [0, 2, 1]) == :amendment(1)
  slate.adopt(1)
  expect next_on_substance(slate, [0, 2, 1]) == :contest(0, 2)
}

test "when amendments wait for each other in a circle, one of them meets its rival" {
  slate =
    admitted([touching([1]), touching([2]), touching([1], needs: [1]), touching([2], needs: [0])])
  expect next_on_substance(slate, [1, 3, 0, 2]) == :contest(1, 3)
  expect next_on_substance(slate, [3, 1, 2, 0]) == :contest(3, 1)
  expect next_on_substance(slate, [0, 2, 1, 3]) == :contest(0, 2)
}

test "an amendment that only waits for a circle isn't put before the circle is broken" {
  slate = admitted([
    touching([3]),
    touching([1]),
    touching([2]),
    touching([1], needs: [2]),
    touching([2], needs: [1]),
    touching([3], needs: [1]),
  ])
  expect next_on_substance(slate, [2, 4, 1, 3, 0, 5]) == :contest(2, 4)
  expect next_on_substance(slate, [0, 5, 1, 3, 2, 4]) == :contest(1, 3)
}

test "sub-amendments are put before their parent, taking the contestant that's ahead first" {
  var slate =
    admitted([touching([1]), touching([1]), amending(0, [1]), amending(1, [1]), amending(1, [1])])
  order: List<Size> = [2, 1, 0, 4, 3]
  expect next_on_substance(slate, order) == :contest(4, 3)
  slate.lose(4, :beaten(3))
  expect next_on_substance(slate, order) == :amendment(3)
  slate.adopt(3)
  expect next_on_substance(slate, order) == :amendment(2)
  slate.lose(2, :rejected)
  expect next_on_substance(slate, order) == :contest(1, 0)
}

test "a sub-amendment waits for as long as its parent does" {
  var slate = admitted([touching([2]), touching([1], needs: [0]), amending(1, [1])])
  expect next_on_substance(slate, [2, 1, 0]) == :amendment(0)
  slate.adopt(0)
  expect next_on_substance(slate, [2, 1, 0]) == :amendment(2)
}

test "a merged sub-amendment that drops a shared clause breaks a circle without a contest" {
  var slate = admitted([
    touching([1]),
    touching([2]),
    touching([1], needs: [1]),
    touching([2], needs: [0]),
    Amendment { ..amending(3, [1]), frees: [2] },
  ])
  expect next_on_substance(slate, [1, 3, 0, 2, 4]) == :amendment(4)
  slate.adopt(4)
  expect next_on_substance(slate, [1, 3, 0, 2, 4]) == :amendment(1)
}

type Few = Int where 0 <= it <= 7
type Offset = Int where 1 <= it <= 2

// Amendments 0 to 2 each replace one of three clauses. The other six are their rivals, and each of
// those needs the first amendment to another clause, so all nine wait for each other. `filing` has
// them in the order that they're filed.
fn circle(offsets: [Offset; 6], filing: [Size]) -> Slate {
  admitted(filing.map(each => {
    needs: List<Size> = if each < 3 {
      []
    } else {
      [index_in(filing, (each + offsets[each - 3]) % 3)]
    }

    touching([each % 3 + 1], needs)
  }))
}

fn index_in(filing: [Size], amendment: Size) -> Size {
  filing.find(amendment) else panic("all nine are filed")
}

test "the running order chooses the contest that breaks a circle, and the order of filing doesn't" (
  offsets: [Offset; 6],
  ranks: [Few; 9],
  delays: [Few; 9],
) {
  all: List<Size> = [0, 1, 2, 3, 4, 5, 6, 7, 8]
  order = all.sorted_by(each => ranks[each])
  :contest(holder, challenger) =
    next_on_substance(circle(offsets, all), order) else panic("each has a rival")

  filing = all.sorted_by(each => (each >= 3, delays[each]))
  expect next_on_substance(circle(offsets, filing), order.map(each => index_in(filing, each)))
    == :contest(index_in(filing, holder), index_in(filing, challenger))
}
