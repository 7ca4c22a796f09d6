// Helpers that make the tests' drawings.
import crossings { Segment }
import random

pub const far = crossings.max_coordinate

pub type Ends = ((Int, Int), (Int, Int))

// Each segment's label is its index.
pub fn numbered(ends: [Ends]) -> List<Segment<Int>> {
  List.filled_by(ends.size, n => Segment.new(n, ends[n].0, ends[n].1))
}

// Where random points fall.
pub type Spread =
  | around(Int)  // At most this far from (0, 0), in x and in y.
  | stretched    // On a small grid that's spread over the whole range.
  | corners      // Within a few units of the range's corners.

pub fn draw_point(spread: Spread, edit rng: random.Rng) -> (Int, Int) {
  (draw_coordinate(spread, edit rng), draw_coordinate(spread, edit rng))
}

pub fn draw_two_points(spread: Spread, edit rng: random.Rng) -> Ends {
  (draw_point(spread, edit rng), draw_point(spread, edit rng))
}

fn draw_coordinate(spread: Spread, edit rng: random.Rng) -> Int {
  match spread {
    :around(reach) => rng.between(-reach, reach)
    :stretched => rng.between(-2, 2) * (far / 2)
    :corners => (far - rng.below(3)) * (2 * rng.below(2) - 1)
  }
}
