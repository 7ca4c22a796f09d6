fn legs_of(pairs: [(Int, Int)], is_closed: Bool) -> List<Leg> {
  var legs = Legs.new()
  legs.add_path(0, pairs.map(((x, y)) => Point { x, y }), is_closed)
  legs.all
}

// Describes each leg by its ends, and by the leg that follows it.
fn described(pairs: [(Int, Int)], is_closed: Bool) -> List<Text> {
  legs_of(pairs, is_closed).map(leg => {
    next = if leg.next is some(index) { "then {index}" } else { "last" }
    "{if leg.starts_path { "first " } else { "" }}{leg.start.point} {leg.end.point} {next}"
  })
}

fn positions(leg: Leg, pairs: [(Int, Int)]) -> List<Int> {
  pairs.map(((x, y)) => leg.list_position_at(position_of(Point { x, y })))
}

test "a leg ends where its path bends or turns back, and nowhere else" {
  expect described([(0, 0), (1, 0), (1, 0), (4, 0), (4, 5), (4, 2)], false)
    == ["first (0, 0) (4, 0) then 1", "(4, 0) (4, 5) then 2", "(4, 5) (4, 2) last"]
}

test "a closed path's legs don't depend on where its list starts" {
  legs: List<Text> = ["(0, 0) (4, 0) then 1", "(4, 0) (0, 4) then 2", "(0, 4) (0, 0) then 0"]
  expect described([(0, 0), (4, 0), (0, 4)], true) == legs
  expect described([(2, 0), (4, 0), (0, 4), (0, 0), (2, 0), (2, 0)], true) == legs
}

test "a dot is one leg of no length, whether it's open or closed" {
  expect described([(1, 2), (1, 2)], each(false, true)) == ["first (1, 2) (1, 2) last"]
}

test "a listed point has its lowest position, and any other has the one just before it" {
  leg = legs_of([(0, 6), (0, 6), (0, 4), (0, 4), (0, 2), (0, 0), (0, 0)], false)[0]
  expect positions(leg, [(0, 6), (0, 5), (0, 4), (0, 3), (0, 2), (0, 1), (0, 0)])
    == [0, 1, 2, 3, 4, 4, 5]
}

test "positions start again where a closed path returns" {
  leg = legs_of([(2, 0), (4, 0), (0, 4), (0, 0), (2, 0)], true)[0]
  expect positions(leg, [(0, 0), (1, 0), (2, 0), (3, 0), (4, 0)]) == [3, 3, 0, 0, 1]
}
