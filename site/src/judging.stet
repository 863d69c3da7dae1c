// Judges how the player has grouped the panes. The marks mean nothing in themselves, so each
// workshop is taken to have whichever mark does the player the most good.
import json { Json }
import ./puzzle { Workshop, most_workshops }

pub table Mark | label: Str {
  circle       | "Circle"
  triangle     | "Triangle"
  square       | "Square"
  star         | "Star"
  cross        | "Cross"
}

pub Mark is Json

// One pane, as the player marked it and as it really is.
pub data Answer { mark: Mark, workshop: Workshop }

// A mark for each workshop. No two share one, so lumping two workshops together never pays.
pub type Naming { marks: [Mark; most_workshops] }
  claim are_distinct(@marks)

fn are_distinct(marks: [Mark; most_workshops]) -> Bool {
  claim result == every i in 0..most_workshops {
    every j in 0..i { marks[i] != marks[j] }
  }

  for i in 0..most_workshops {
    if marks[..i].has(marks[i]) { return false }
  }

  true
}

// A number's five digits in base 5 choose the marks, so counting this far reaches every naming.
const naming_numbers = 3125

fn Naming.numbered(number: Size) -> Naming? {
  marks = [
    last_digit(number / 625),
    last_digit(number / 125),
    last_digit(number / 25),
    last_digit(number / 5),
    last_digit(number),
  ]

  if are_distinct(marks) { Naming { marks } } else { none }
}

fn last_digit(number: Size) -> Mark { Mark.all[number % 5] }

spec fn number_of(naming: Naming) -> Int {
  at = naming.marks
  625 * Int(at[0]) + 125 * Int(at[1]) + 25 * Int(at[2]) + 5 * Int(at[3]) + Int(at[4])
}

proof fn has_a_number(naming: Naming) {
  claim 0 <= number_of(naming) < naming_numbers
  claim Naming.numbered(number_of(naming)) == naming
}

pub fn all_namings() -> List<Naming> {
  claim every naming: Naming { result.has(naming) }

  var namings = List<Naming>()
  for number in 0..naming_numbers {
    invariant every earlier in 0..number {
      if Naming.numbered(earlier) is some(it) { namings.has(it) }
    }

    namings.push(Naming.numbered(number) else continue)
  }

  prove every naming: Naming { namings.has(naming) } by { has_a_number(naming) }
  namings
}

pub fn Naming.mark_of(self, workshop: Workshop) -> Mark { @marks[workshop] }

pub fn Naming.accepts(self, answer: Answer) -> Bool { @mark_of(answer.workshop) == answer.mark }

pub fn Naming.count_right(self, answers: [Answer]) -> Int {
  answers.count(answer => @accepts(answer))
}

// More panes right is better. A tie goes by the earliest pane that only one naming gets right,
// since that doesn't depend on which marks the player used.
fn Naming.merit(self, answers: [Answer]) -> (Int, List<Bool>) {
  (@count_right(answers), answers.map(answer => @accepts(answer)))
}

// Of the namings that get the same panes right, this picks the one that gives early workshops early
// marks.
pub fn best_naming(answers: [Answer]) -> Naming {
  claim every other: Naming { other.count_right(answers) <= result.count_right(answers) }
  claim every other: Naming { other.merit(answers) <= result.merit(answers) }

  var best = Naming { marks: [:circle, :triangle, :square, :star, :cross] }
  namings = all_namings()
  for at, naming in namings {
    invariant every it in namings[..at] { it.merit(answers) <= best.merit(answers) }

    if naming.merit(answers) > best.merit(answers) { best = naming }
  }

  best
}

// How many panes are in the right group.
pub fn score(answers: [Answer]) -> Int { best_naming(answers).count_right(answers) }

// Whether two panes share a mark just when they share a workshop.
pub spec fn are_true_groups(answers: [Answer]) -> Bool {
  every a in answers {
    every b in answers { (a.mark == b.mark) == (a.workshop == b.workshop) }
  }
}

// A full score is never given to a grouping that splits a workshop or mixes two.
pub proof fn full_score_means_true_groups(answers: [Answer]) {
  require score(answers) == answers.size
  claim are_true_groups(answers)
}

// The true groups always get it, whichever marks they have.
pub proof fn true_groups_get_a_full_score(answers: [Answer]) {
  require are_true_groups(answers)
  claim score(answers) == answers.size

  // If the best naming missed a pane, giving its workshop that pane's mark would do better still.
  spec best = best_naming(answers)
  if answers.first_where(answer => not best.accepts(answer)) is some(missed) {
    spec better = best.giving(missed.workshop, missed.mark)
    accepting_more_counts_more(answers, best, better)
  }
}

proof fn accepting_more_counts_more(answers: [Answer], one: Naming, other: Naming) {
  require every answer in answers { not one.accepts(answer) or other.accepts(answer) }
  claim other.count_right(answers) >= one.count_right(answers)
  claim if any answer in answers { other.accepts(answer) and not one.accepts(answer) } {
    other.count_right(answers) > one.count_right(answers)
  }
}

// Gives a workshop this mark. Whichever had it gets that workshop's old one.
fn Naming.giving(self, workshop: Workshop, mark: Mark) -> Naming {
  claim never panics
  claim result.marks[workshop] == mark
  claim every w in 0..most_workshops {
    w == workshop or @marks[w] == mark or result.marks[w] == @marks[w]
  }

  var marks = @marks
  for w in 0..most_workshops {
    if @marks[w] == mark { marks[w] = @marks[workshop] }
  }

  marks[workshop] = mark
  Naming { marks }
}

// Swapping the marks around changes neither the score nor which panes are right. `swaps` has the
// new mark for each old one.
pub proof fn labels_do_not_matter(answers: [Answer], swapped: [Answer], swaps: Naming) {
  require swapped == answers.map(it => Answer { ..it, mark: swaps.marks[Int(it.mark)] })
  claim score(swapped) == score(answers)
  claim every i, answer in answers {
    best_naming(swapped).accepts(swapped[i]) == best_naming(answers).accepts(answer)
  }

  // Each sorting's best naming has a twin that does just as well on the other.
  spec (best, best_swapped) = (best_naming(answers), best_naming(swapped))
  prove best.then(swaps).merit(swapped) == best.merit(answers)
  prove best_swapped.undoing(swaps).merit(answers) == best_swapped.merit(swapped)
}

// The naming that `then` would turn into this one.
fn Naming.undoing(self, swaps: Naming) -> Naming {
  claim never panics
  claim every w in 0..most_workshops { swaps.marks[Int(result.marks[w])] == @marks[w] }

  var marks = @marks
  for w in 0..most_workshops {
    marks[w] = Mark.all[swaps.marks.find(@marks[w]) else panic("a naming has every mark")]
  }

  Naming { marks }
}

fn Naming.then(self, swaps: Naming) -> Naming {
  claim never panics
  claim every w in 0..most_workshops { result.marks[w] == swaps.marks[Int(@marks[w])] }

  var marks = @marks
  for w in 0..most_workshops { marks[w] = swaps.marks[Int(@marks[w])] }
  Naming { marks }
}
