// Marks are written as their initials, with x for the cross and * for the star.
fn answers_of(marks: Str, workshops: [Workshop]) -> List<Answer> {
  List.filled_by(workshops.size, i => Answer {
    mark: Mark.all["cts*x".bytes.find(marks[i]) else panic("not a mark")],
    workshop: workshops[i],
  })
}

test "the true groups get a full score under any marks" {
  expect score(answers_of("ccts", [0, 0, 1, 2])) == 4
  expect score(answers_of("xx*c", [0, 0, 1, 2])) == 4
  expect score([]) == 0
}

test "one mark for everything scores only the largest workshop" {
  expect score(answers_of("cccccc", [0, 1, 1, 1, 2, 2])) == 3
}

test "a workshop that's split scores only its larger part" {
  expect score(answers_of("cctss", [0, 0, 0, 1, 1])) == 4
}

test "the best naming isn't always the greedy one" {
  // Giving the circle to workshop 0, which has the most circles, would score 3.
  answers = answers_of("cccttcc", [0, 0, 0, 0, 0, 1, 1])
  expect score(answers) == 4
  expect best_naming(answers).mark_of(0) == :triangle
}

test "the score is full exactly when the groups are true" (answers: List<Answer>) {
  are_true = answers.all(a => answers.all(b => (a.mark == b.mark) == (a.workshop == b.workshop)))
  expect (score(answers) == answers.size) == are_true
}

test "a workshop that got no mark of its own is given one that the player had" {
  naming = best_naming(answers_of("cccc", [0, 1, 1, 2]))
  expect [0, 1, 2].map(workshop => naming.mark_of(workshop)) == [:triangle, :circle, :square]
}

test "swapping two marks changes no pane's fate" (answers: List<Answer>, one: Mark, other: Mark) {
  swapped = answers.map(it => Answer {
    ..it,
    mark: if it.mark == one { other } else if it.mark == other { one } else { it.mark },
  })

  (before, after) = (best_naming(answers), best_naming(swapped))
  expect swapped.map(it => after.accepts(it)) == answers.map(it => before.accepts(it))
}
