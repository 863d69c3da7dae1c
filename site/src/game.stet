// One try at a puzzle: the lamps that have been lit, the marks on the panes, and the verdict.
import ./judging {
  Answer, Mark, are_true_groups, best_naming, full_score_means_true_groups, score,
  true_groups_get_a_full_score,
}
import ./light { Lamp, are_in_proportion, darkness, daylight, is_even }
import ./puzzle { Puzzle }

pub type Game {
  pub readonly puzzle: Puzzle,
  pub readonly lamps: List<Lamp>,
  pub readonly marks: List<Mark?>,
  pub readonly is_handed_in: Bool,
}
  claim @lamps.size <= @puzzle.lamp_limit
  claim every lamp in @lamps { @puzzle.lantern.can_make(lamp) }
  // No lamp has been spent on darkness, on daylight or on a mix that was lit before.
  claim every lamp in @lamps { not is_even(lamp) }
  claim every later in 0..@lamps.size {
    every earlier in 0..later { not are_in_proportion(@lamps[earlier], @lamps[later]) }
  }
  claim @marks.size == @puzzle.panes.size
  // Only a sorting that puts every pane in one group is judged.
  claim not @is_handed_in or every mark in @marks { mark is not none }

pub fn Game.new(take puzzle: Puzzle) -> Game {
  claim result.puzzle == puzzle and result.lamps.is_empty() and not result.is_handed_in
  claim every mark in result.marks { mark is none }

  marks: List<Mark?> = List.filled(puzzle.panes.size, none)
  Game { puzzle, lamps: [], marks, is_handed_in: false }
}

// Why a lamp can't be lit. The last three would only waste one.
pub type Refusal = handed_in | none_left | jammed | dark | same_as_daylight | same_as(lamp: Int)

pub fn Game.lamps_left(self) -> Int { @puzzle.lamp_limit - @lamps.size }

spec fn Game.is_worth_lighting(self, lamp: Lamp) -> Bool {
  not @is_handed_in
    and @lamps.size < @puzzle.lamp_limit
    and @puzzle.lantern.can_make(lamp)
    and not is_even(lamp)
    and every earlier in @lamps { not are_in_proportion(earlier, lamp) }
}

pub fn Game.refusal(self, lamp: Lamp) -> Refusal? {
  claim (result is none) == @is_worth_lighting(lamp)

  // The reason that the player is given is true.
  claim if result is some(reason) {
    match reason {
      :handed_in => @is_handed_in
      :none_left => @lamps.size == @puzzle.lamp_limit
      :jammed => not @puzzle.lantern.can_make(lamp)
      :dark => lamp == darkness
      :same_as_daylight => is_even(lamp) and lamp != darkness
      :same_as(at) => 0 <= at < @lamps.size and are_in_proportion(@lamps[at], lamp)
    }
  }

  if @is_handed_in { return :handed_in }
  if @lamps_left() <= 0 { return :none_left }
  if not @puzzle.lantern.can_make(lamp) { return :jammed }
  if lamp == darkness { return :dark }
  if lamp.is_same_mix(daylight) { return :same_as_daylight }
  :same_as(try @lamps.find_where(earlier => earlier.is_same_mix(lamp)))
}

// Returns false, and spends nothing, if the lamp is refused.
pub fn Game.light(edit self, lamp: Lamp) -> Bool {
  claim result == ((old self).refusal(lamp) is none)
  claim result == (old self).is_worth_lighting(lamp)
  claim @lamps == if result { old @lamps + [lamp] } else { old @lamps }
  claim identical(self, Game { ..old self, lamps: @lamps })
  claim not (result and @is_handed_in)

  if @refusal(lamp) is not none { return false }
  @lamps.push(lamp)
  true
}

// A player who lights the key's lamps in order has none of them refused.
pub proof fn the_key_can_be_lit(game: Game, next: Size) {
  require next < game.puzzle.key_lamps.size and game.lamps == game.puzzle.key_lamps[..next]
  require not game.is_handed_in
  claim game.refusal(game.puzzle.key_lamps[next]) is none
}

// A pane's new mark replaces its old one, and none rubs it out.
pub fn Game.mark(edit self, pane: Int, mark: Mark?) {
  require 0 <= pane < @marks.size
  claim if @is_handed_in { identical(self, old self) } else { @marks[pane] == mark }
  claim every other in 0..@marks.size { other == pane or @marks[other] == (old @marks)[other] }
  claim identical(self, Game { ..old self, marks: @marks })

  if not @is_handed_in { @marks[pane] = mark }
}

pub fn Game.mark_the_rest(edit self, mark: Mark) {
  claim @marks == (old @marks).map(earlier => some(earlier else mark))
  claim identical(self, Game { ..old self, marks: @marks })

  @marks = @marks.map(earlier => some(earlier else mark))
}

// Whether new glass would cost the player any work.
pub fn Game.is_under_way(self) -> Bool {
  claim result
    == (not @is_handed_in and (@lamps.size > 0 or any mark in @marks { mark is not none }))

  not @is_handed_in and (not @lamps.is_empty() or @marks.any(mark => mark is not none))
}

pub fn Game.unmarked_count(self) -> Int { @marks.count(mark => mark is none) }

// Does nothing while there's a pane with no mark.
pub fn Game.hand_in(edit self) {
  claim @is_handed_in == every mark in @marks { mark is not none }
  claim identical(self, Game { ..old self, is_handed_in: @is_handed_in })

  if @marks.all(mark => mark is not none) { @is_handed_in = true }
}

pub type Stars = Int where 0 <= it <= 3

pub data Verdict {
  // The mark that each workshop is taken to have.
  workshop_marks: List<Mark>,
  misplaced: List<Int>,
  right_count: Int,
  stars: Stars,
}

// Sets each pane's mark beside its workshop.
fn Game.answers(self) -> List<Answer> {
  require @is_handed_in
  claim never panics
  claim result.size == @marks.size
  claim every i, it in result {
    it.mark == @marks[i] and it.workshop == @puzzle.panes[i].workshop
  }

  List.filled_by(@marks.size, i => Answer {
    mark: @marks[i] else panic("a pane has no mark"),
    workshop: @puzzle.panes[i].workshop,
  })
}

pub fn Game.verdict(self) -> Verdict? {
  claim (result is not none) == @is_handed_in
  claim if result is some(verdict) { verdict.right_count == score(@answers()) }

  // One star is for three quarters right, two are for all, and three for all with a lamp to spare.
  claim if result is some(verdict) {
    (verdict.stars >= 1) == (4 * verdict.right_count >= 3 * @marks.size)
      and (verdict.stars >= 2) == (verdict.right_count == @marks.size)
      and (verdict.stars == 3) == (verdict.stars >= 2 and @lamps.size < @puzzle.lamp_limit)
  }

  // Each workshop is shown with a mark of its own.
  claim if result is some(verdict) {
    verdict.workshop_marks.size == @puzzle.recipes.size
      and every i, mark in verdict.workshop_marks { not verdict.workshop_marks[..i].has(mark) }
  }

  // Those marks are the best naming's, so the corrections don't depend on labels either.
  claim if result is some(verdict) {
    every workshop, mark in verdict.workshop_marks {
      mark == best_naming(@answers()).mark_of(workshop)
    }
  }

  // A pane is corrected just when it lacks its workshop's mark, and each one cost just one point.
  claim if result is some(verdict) {
    verdict.misplaced.size == @marks.size - verdict.right_count
      and (every i in verdict.misplaced { 0 <= i < @marks.size })
      and every i, pane in @puzzle.panes {
        verdict.misplaced.has(i) == (@marks[i] != verdict.workshop_marks[pane.workshop])
      }
  }

  if not @is_handed_in { return none }
  answers = @answers()
  naming = best_naming(answers)
  right_count = naming.count_right(answers)
  Verdict {
    workshop_marks: List.filled_by(@puzzle.recipes.size, workshop => naming.mark_of(workshop)),
    misplaced: List.filled_by(answers.size, i => i).filter(i => not naming.accepts(answers[i])),
    right_count,
    stars: rating(right_count, answers.size, @lamps_left()),
  }
}

// This is the rule as a player meets it. The true groups, and no others, win a second star and have
// nothing corrected.
pub proof fn only_the_true_groups_are_flawless(game: Game, verdict: Verdict) {
  require game.verdict() == verdict

  spec is_true = every i, a in game.puzzle.panes {
    every j, b in game.puzzle.panes {
      (game.marks[i] == game.marks[j]) == (a.workshop == b.workshop)
    }
  }

  claim (verdict.stars >= 2) == is_true
  claim verdict.misplaced.is_empty() == is_true

  // There's a lemma for each direction.
  spec answers = game.answers()
  if is_true { true_groups_get_a_full_score(answers) }
  if verdict.stars >= 2 { full_score_means_true_groups(answers) }
}

fn rating(right_count: Int, pane_count: Int, lamps_left: Int) -> Stars {
  if right_count == pane_count {
    return if lamps_left > 0 { 3 } else { 2 }
  }

  if right_count * 4 >= pane_count * 3 { 1 } else { 0 }
}
