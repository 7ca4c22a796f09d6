const far = points.max_coordinate

fn span(x1: Int, y1: Int, x2: Int, y2: Int) -> Span {
  span_between(Point { x: x1, y: y1 }, Point { x: x2, y: y2 })
}

// Describes the contact, and checks that it's the same from either side.
fn between(a: Span, b: Span) -> Text {
  expect contact(a, b) == contact(b, a)
  if contact(a, b) is some(shared) { "{shared}" } else { "apart" }
}

test "segments cross at exact points" {
  expect between(span(0, 0, 4, 4), span(0, 4, 4, 0)) == "crossing at (2, 2)"
  expect between(span(0, 0, -3, -1), span(-1, 5, -1, -5)) == "crossing at (-1, -1/3)"
}

test "segments touch where one of them ends" {
  expect between(span(0, 0, 4, 0), span(2, 0, 2, 3)) == "touch at (2, 0)"
  expect between(span(0, 0, 4, 0), span(4, 0, 5, 3)) == "touch at (4, 0)"
  expect between(span(0, 0, 2, 2), span(2, 2, 5, 5)) == "touch at (2, 2)"
}

test "segments on one line overlap or are apart" {
  expect between(span(0, 0, 0, 5), span(0, 9, 0, 3)) == "overlap from (0, 3) to (0, 5)"
  expect between(span(0, 6, 6, 0), span(1, 5, 2, 4)) == "overlap from (1, 5) to (2, 4)"
  expect between(span(0, 0, 1, 1), span(2, 2, 3, 3)) == "apart"
}

test "a segment of no length touches what it lies on" {
  expect between(span(1, 1, 1, 1), span(0, 0, 2, 2)) == "touch at (1, 1)"
  expect between(span(1, 1, 1, 1), span(1, 1, 1, 1)) == "touch at (1, 1)"
  expect between(span(3, 3, 3, 3), span(0, 0, 2, 2)) == "apart"
  expect between(span(1, 0, 1, 0), span(0, 0, 2, 2)) == "apart"
  expect between(span(1, 0, 1, 0), span(1, 1, 1, 1)) == "apart"
}

test "the longest segments are still exact" {
  diagonal = span(-far, -far, far, far)
  expect between(diagonal, span(-far, far, far, -far)) == "crossing at (0, 0)"
  expect between(diagonal, span(-far, far, far, 1 - far))
    == "crossing at (1000000000/3999999999, 1000000000/3999999999)"

  // This point is less than a billionth of a unit from the segment.
  expect between(span(-far, -far, far, far - 1), span(far - 1, far - 2, far, -far)) == "apart"
}
