import test_tabs { BrowserTab, css, wait }
import ./commissions { Place }
import ./helpers {
  click_at, mark_counts, mark_in_hand, marked_panes, on_canvas, open_chapel_game, open_porch,
  open_window, point_at, porch, save_elsewhere, save_unheard, saved_by, sort_panes, status,
}
import ./judging { Mark }
import ./progress { SavedGame }
import ./stage { Stage }

with test_tabs

fn press_on(tab: BrowserTab, point: Point) {
  point_at(tab, point)
  tab.pointer_down()
}

// Presses at the first of these points, moves through the others, and lets go.
fn drag_through(tab: BrowserTab, points: [Point]) {
  press_on(tab, points[0])
  for point in points[1..] { point_at(tab, point) }
  tab.pointer_up()
}

fn on_floor(panes: [Int]) -> List<Point> { panes.map(pane => porch.patches[pane].middle) }

fn saved_marks(tab: BrowserTab) -> List<Mark?> {
  saved_by(tab, :porch).current?.marks else panic("the porch has no game")
}

// ## Clicks

test "a pane can be marked in the window or on the floor, and a second click rubs it out" {
  tab = open_porch()
  click_at(tab, porch.panes[2].middle)
  tab.click("Square")
  click_at(tab, porch.patches[13].middle)
  expect marked_panes(tab) == [2, 13] and mark_counts(tab) == ["1", "0", "1"]

  // A pane has one mark at most, so the square replaces the circle.
  click_at(tab, porch.patches[2].middle)
  expect mark_counts(tab) == ["0", "0", "2"]
  click_at(tab, porch.panes[13].middle)
  expect marked_panes(tab) == [2] and tab.texts(css(".tally")) == ["1 of 18 marked"]
}

test "a press marks at once, but only rubs that mark out when it's let go" {
  tab = open_porch()
  press_on(tab, porch.patches[0].middle)
  expect mark_counts(tab) == ["1", "0", "0"]
  tab.pointer_up()
  tab.pointer_down()
  expect mark_counts(tab) == ["1", "0", "0"]
  tab.pointer_up()
  expect mark_counts(tab) == ["0", "0", "0"]
}

test "stone and the right button mark nothing" {
  tab = open_porch()
  click_at(tab, stage.window_center)
  point_at(tab, porch.panes[0].middle)
  tab.right_click(css("#marks"))
  expect marked_panes(tab) == []
}

// ## Drags

test "a drag marks every pane that it crosses, and stops when it's let go outside the picture" {
  tab = open_porch()
  point_at(tab, porch.patches[0].middle)
  tab.pointer_down()
  for pane in [1, 2, 1] { point_at(tab, porch.patches[pane].middle) }
  expect marked_panes(tab) == [0, 1, 2]
  tab.point_at(css("#marks"), -60.0, 20.0)
  tab.pointer_up()
  before = marked_panes(tab)
  point_at(tab, porch.patches[4].middle)
  expect marked_panes(tab) == before and not before.has(4)
}

test "a quick drag marks the panes that lie between two of the pointer's positions" {
  tab = open_porch()
  point_at(tab, porch.patches[12].middle)
  tab.pointer_down()
  point_at(tab, porch.patches[14].middle)
  tab.pointer_up()

  // The line from Cobalt 1 to Cobalt 3 runs over Ruby 2, Gold 3 and Ruby 3.
  expect marked_panes(tab) == [2, 7, 8, 12, 14]
}

test "a drag that starts on the mark in hand gives that mark to all that it crosses" {
  tab = open_porch()
  sort_panes(tab, :porch, [:circle, :triangle, :triangle])
  tab.click("Circle")
  drag_through(tab, on_floor([0, 1, 2]))
  expect mark_counts(tab) == ["3", "0", "0"]
  tab.reload()
  expect mark_counts(tab) == ["3", "0", "0"] and marked_panes(tab) == [0, 1, 2]
}

test "a drag that comes back to its first pane is still a drag, and a shaky click is a click" {
  tab = open_porch()
  first = porch.patches[0].middle
  click_at(tab, first)
  drag_through(tab, on_floor([0, 1, 0]))
  expect mark_counts(tab) == ["2", "0", "0"] and marked_panes(tab) == [0, 1]
  drag_through(tab, [first, first + Point { x: 3.0, y: 0.0 }])
  expect mark_counts(tab) == ["1", "0", "0"] and marked_panes(tab) == [1]
}

test "a drag with the eraser rubs out all that it crosses" {
  tab = open_porch()
  for control in ["Triangle", "Mark the rest", "Eraser"] { tab.click(control) }
  drag_through(tab, on_floor([0, 1, 2]))
  expect mark_counts(tab) == ["0", "15", "0"]
    and marked_panes(tab) == List.filled_by(15, i => i + 3)
}

// A route goes by the middles of gold panes, and none is the stone in the middle of the rose. Each
// touches only the panes that it names.
const routes: List<List<Int?>> = [
  [0],
  [0, none],
  [0, none, 0],
  [0, 1],
  [0, 1, 0],
  [0, 5, 4, 3],
  [0, none, 3, none],
  [none, 0],
  [none, 0, 1, 2],
]

test "whatever the panes had, only the eraser or a click on the mark in hand rubs a mark out" {
  set_time_limit(300s)
  (shapes, stone) = each((porch.panes, stage.window_center), (porch.patches, stage.pool_center))
  brush: Mark? = each(some(Mark.circle), none)
  tab = open_porch()
  tab.click(brush?.label else "Eraser")
  kinds: List<Mark?> = [none, :circle, :triangle]
  for route in routes {
    for turn in 0..kinds.size {
      before = List.filled_by(18, pane => kinds[(pane + turn) % kinds.size])
      save_elsewhere(tab, :porch, SavedGame { seed: 3, marks: before })
      drag_through(tab, route.map(stop => stop.map(pane => shapes[pane].middle) else stone))

      touched = Set.of(route.filter_map(stop => stop))
      is_click = route[0] is not none and touched.size == 1
      expect saved_marks(tab) == List.filled_by(18, pane => {
        if not touched.has(pane) { return before[pane] }
        if is_click and before[pane] == brush { none } else { brush }
      })
    }
  }
}

// ## What happens in the middle of a drag

test "a drag keeps the mark that it began with, even if a key picks up the eraser" {
  tab = open_porch()
  press_on(tab, porch.patches[0].middle)
  tab.press("e")
  point_at(tab, porch.patches[1].middle)
  tab.pointer_up()
  expect mark_counts(tab) == ["2", "0", "0"] and mark_in_hand(tab) == "Eraser"
}

test "a stroke ends when the keyboard goes to another window" {
  tab = open_window(:west_front, 1)
  press_on(tab, Stage.of(Place.west_front.commission()).patches[31].middle)
  tab.press_in(css("nav button", showing: "Porch"), "enter")
  point_at(tab, porch.patches[1].middle)
  tab.pointer_up()
  expect tab.texts(css(".case h2, .tally")) == ["The Porch", "0 of 18 marked"]
}

test "a drag outlasts another tab's move, and leaves that tab's other marks alone" {
  tab = open_porch()
  press_on(tab, porch.patches[0].middle)
  save_elsewhere(tab, :porch, SavedGame { seed: 3, marks: [none, :square, :square] })
  point_at(tab, porch.patches[1].middle)
  tab.pointer_up()
  expect saved_marks(tab)[..3] == [:circle, :circle, :square]
    and mark_counts(tab) == ["2", "0", "1"]
}

test "a stroke on an out-of-date game is dropped whole, and the newer game is shown" {
  tab = open_porch()
  save_unheard(tab, :porch, SavedGame { seed: 3, marks: [:square, :square] })
  drag_through(tab, on_floor(each([0, 0], [0, 1])))
  expect mark_counts(tab) == ["0", "0", "2"] and saved_marks(tab) == [:square, :square]
}

// ## Taps

test "a tap marks a pane, but a touch that's interrupted doesn't" {
  tab = open_window(:porch, 3, has_touch: true)
  (first, second) = (on_canvas(tab, porch.panes[6].middle), on_canvas(tab, porch.panes[9].middle))
  tab.finger_down(css("#marks"), first.x, first.y)
  tab.finger_up()
  tab.finger_down(css("#marks"), second.x, second.y)
  tab.cancel_touch()
  expect marked_panes(tab) == [6]
}

test "two fingers that rest on the floor change nothing, and two taps there change two panes" {
  set_time_limit(120s)
  tab = open_chapel_game(has_touch: true)
  tab.resize(390, 660)
  tab.scroll_by(css(".scene"), 0.0, -2000.0)
  wait(1s)
  canvas = tab.bounding_box(css("#marks"))
  (left, right, y) = (130.0 - canvas.x, 260.0 - canvas.x, 480.0 - canvas.y)
  tab.finger_down(css("#marks"), left, y, finger: 1)
  tab.finger_down(css("#marks"), right, y, finger: 2)
  wait(500ms)
  tab.finger_up(finger: 1)
  wait(each(0ms, 200ms))
  tab.finger_up(finger: 2)
  expect mark_counts(tab) == ["0", "21", "0"]

  for x in [left, right] {
    wait(200ms)
    tab.finger_down(css("#marks"), x, y)
    tab.finger_up()
  }

  expect mark_counts(tab) == ["2", "19", "0"]
  for pane in ["Ruby 3, reads 4", "Ruby 6, reads 1"] { expect tab.is_visible("{pane}, circle") }
}

test "after a finger's tap, each click of a mouse still counts once" {
  tab = open_window(:chapel, 75, has_touch: true)
  patches = Stage.of(Place.chapel.commission()).patches
  pixel = on_canvas(tab, patches[5].middle)
  tab.finger_down(css("#marks"), pixel.x, pixel.y)
  tab.finger_up()
  wait(1s)
  click_at(tab, patches[2].middle)
  expect tab.is_visible("Ruby 6, circle") and tab.is_visible("Ruby 3, circle")
  expect mark_counts(tab) == ["2", "0", "0"]
  wait(1s)
  click_at(tab, patches[2].middle)
  expect tab.is_visible("Ruby 6, circle") and mark_counts(tab) == ["1", "0", "0"]
}

type Touch = down(finger: Int) | slide(finger: Int) | up(finger: Int) | interrupt

// Every way to go on until fingers 1 and 2 have each touched the screen and left it, with at most
// one slide.
fn gestures_after(done: [Touch]) -> List<List<Touch>> {
  held = [1, 2].filter(finger => is_held(done, finger))
  var next = [1, 2].map(finger => Touch.down(finger)).filter(touch => not done.has(touch))
  next.append(held.map(finger => Touch.up(finger)))
  if not held.is_empty() { next.push(:interrupt) }
  if not done.any(touch => touch is :slide(_)) { next.append(held.map(it => Touch.slide(it))) }
  if next.is_empty() { return [done.list()] }
  next.flat_map(touch => gestures_after(done.list() + [touch]))
}

fn is_held(done: [Touch], finger: Int) -> Bool {
  at = done.find(:down(finger)) else return false
  since = done[at..]
  not since.has(:up(finger)) and not since.has(:interrupt)
}

// A tap is a finger that comes down on an empty screen, and goes straight up again.
fn taps(gesture: [Touch], finger: Int) -> Bool {
  at = gesture.find(:down(finger)) else return false
  not is_held(gesture[..at], 3 - finger) and gesture[at + 1] == :up(finger)
}

test "whatever two fingers do, a pane changes just when one of them taps it alone" {
  set_time_limit(300s)
  tab = open_window(:porch, 3, has_touch: true)

  // The first finger is on a pane. The second is on another, on stone, or outside the picture.
  (target, spot, other_pane) = each<(Text, Point, Int?)>(
    ("#marks", on_canvas(tab, porch.patches[14].middle), some(14)),
    ("#marks", on_canvas(tab, stage.window_center), none),
    (".story", Point { x: 20.0, y: 10.0 }, none),
  )
  aims = [(css("#marks"), on_canvas(tab, porch.patches[0].middle)), (css(target), spot)]
  for gesture in gestures_after([]) {
    save_elsewhere(tab, :porch, SavedGame { seed: 3, marks: List.filled(18, none) })
    for touch in gesture {
      match touch {
        :down(finger) => {
          (on, at) = aims[finger - 1]
          tab.finger_down(on, at.x, at.y, finger: finger)
        }
        :slide(finger) => {
          (on, at) = aims[finger - 1]
          tab.finger_move(on, at.x + 40.0, at.y, finger: finger)
        }
        :up(finger) => tab.finger_up(finger: finger)
        :interrupt => tab.cancel_touch()
      }
    }

    tapped = List.filled_by(18, pane => {
      (pane == 0 and taps(gesture, 1)) or (pane == other_pane and taps(gesture, 2))
    })

    expect (gesture, saved_marks(tab).map(mark => mark is not none)) == (gesture, tapped)
  }
}

// ## Double presses

test "two quick clicks on one pane both count" {
  tab = open_porch()
  point_at(tab, porch.patches[3].middle)
  tab.double_click(css("#marks"))
  expect marked_panes(tab) == []
}

test "two quick taps on one pane both count" {
  tab = open_window(:porch, 3, has_touch: true)
  pixel = on_canvas(tab, porch.patches[3].middle)
  for marked in ["1", "0"] {
    tab.finger_down(css("#marks"), pixel.x, pixel.y)
    tab.finger_up()
    expect mark_counts(tab) == [marked, "0", "0"]
  }
}

test "a double click on the lantern's button doesn't mark the pane that scrolls under it" {
  tab = open_porch()
  tab.resize(390, 660)
  tab.type("Red", "4")
  tab.double_click("Light the lamp")
  expect status(tab) == ["The Porch", "2 left", "0 of 18 marked"]
}

test "a double click that closes the help doesn't mark the pane that was under it" {
  tab = open_porch()
  tab.click("How to play")
  wait(1s)
  tab.double_click("Back to the window")
  expect tab.count(css("dialog")) == 0 and marked_panes(tab) == []
}

// Each of these ends with a press that scrolls the picture into view, or closes a dialog over it.
const ways_to_the_picture: List<List<Text>> = [
  ["Light the lamp"],
  ["How to play", "Back to the window"],
  ["Light the lamp", "Start over", "Cancel"],
  ["Light the lamp", "Start over", "Deal new glass"],
  ["Mark the rest", "Hand it in", "New glass"],
  ["Mark the rest", "Hand it in", "Next window"],
]

fn double_tap(tab: BrowserTab, control: Str) {
  tab.hover(control)
  button = tab.bounding_box(control)
  tab.tap(control)
  canvas = tab.bounding_box(css("#marks"))
  (x, y) = (button.x + button.width / 2.0 - canvas.x, button.y + button.height / 2.0 - canvas.y)
  if 0.0 < y < canvas.height {
    // A finger doesn't come down twice on just the same spot.
    tab.finger_down(css("#marks"), x + 6.0, y - 6.0)
    tab.finger_up()
  }
}

test "the second half of a double click or tap on any button marks nothing" {
  set_time_limit(300s)
  steps = ways_to_the_picture[each(0..ways_to_the_picture.size)]
  has_touch = each(false, true)
  tab = open_window(:porch, 3, has_touch: has_touch)
  tab.resize(390, 660)
  tab.type("Red", "4")
  for control in steps[..steps.size - 1] { tab.click(control) }
  wait(1s)
  if has_touch {
    double_tap(tab, steps[steps.size - 1])
  } else {
    tab.double_click(steps[steps.size - 1])
  }

  expect mark_counts(tab) == ["0", "0", "0"]

  // Once the player has had time to look, the picture takes presses again.
  wait(1s)
  click_at(
    tab,
    Stage.of(
      (if steps.has("Next window") { Place.chapel } else { :porch }).commission()
    ).patches[0].middle,
  )
  expect mark_counts(tab) == ["1", "0", "0"]
}
