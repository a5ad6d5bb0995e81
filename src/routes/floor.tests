import /src/order { Delay }
import /src/slate { max_amendments }

// Otherwise a show of hands that's sent again could be counted for a later question.
test "no two questions share an id, and no question's two answers are the same word" {
  var questions: List<Question> = [:final_vote]
  for delay in Delay.all { questions.push(:procedural(delay)) }
  for holder in 0..max_amendments {
    questions.push(:amendment(holder))
    for challenger in 0..max_amendments {
      if holder != challenger { questions.push(:contest(holder, challenger)) }
    }
  }

  ids = ["a", "b"].flat_map(
    motion_id => questions.map(question => question_id(motion_id, question))
  )
  expect Set.of(ids).size == ids.size
  expect questions.all(question => answer(question, true) != answer(question, false))
}
