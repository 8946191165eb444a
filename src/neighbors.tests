import random
import ./lab { laser, oxide, sample_of }
import ./model { Model }

const center = Position { x_mm: 0.0, y_mm: 0.0 }

fn doubtful() -> Sample { sample_of([oxide(400.0)], [250.0], laser) }

fn spot_at(name: Str, x_mm: F64, y_mm: F64, layer: Str = "oxide", nm: F64 = 250.0) -> ClearSpot {
  ClearSpot { name, position: Position { x_mm, y_mm }, thickness: Map.of_pairs([("{layer}", nm)]) }
}

fn names_near(clear: [ClearSpot], radius_mm: F64) -> Text {
  nearest(clear, center, radius_mm, doubtful()).map(spot => spot.name).join(" ")
}

// Returns which of the fits at 150, 250 and 280 nm is chosen by neighbors of these thicknesses.
fn winner_among(thicknesses: [F64]) -> F64? {
  voters = thicknesses.map(nm => spot_at("{nm}", 1.0, 1.0, nm: nm))
  fits = [150.0, 250.0, 280.0].map(nm => Model(doubtful()).fit_at([nm]))
  vote(voters, fits, doubtful(), 20.0).map(choice => choice.fit.thickness[0])
}

test "a neighbor is inside the radius, and has measured the same layer" {
  clear = [
    spot_at("edge", 3.0, -4.0),
    spot_at("in", -3.0, 3.9),
    spot_at("other", 1.0, 0.0, "resist"),
    spot_at("same", 0.0, 0.0),
  ]
  expect names_near(clear, 5.0) == "same in"
  expect names_near(clear, 0.0) == ""
}

test "the nearest eight count, with ties going by name in any order" {
  clear = List.filled_by(10, i => spot_at("{i}", if i == 9 { 1.0 } else { 2.0 }, 0.0))
  expect names_near(each(clear, clear.reversed()), 5.0) == "9 0 1 2 3 4 5 6"
}

// Writes a length with four places, and reads it back as a call's would be.
fn as_read(digits: Int) -> F64 {
  sign = if digits < 0 { "-" } else { "" }
  written = "{sign}{digits.abs() / 10_000}.{(digits.abs() % 10_000).zero_pad(4)}"
  written.to_float() else panic("not a number")
}

test "a grid has the neighbors that it has on paper, at any pitch and in any place" (seed: u64) {
  var rng = random.new(seed)
  pitch = 1 + rng.below([10, 200_000, 5_000_000][rng.below(3)])
  (x, y) = (rng.below(140_000_000) - 70_000_000, rng.below(140_000_000) - 70_000_000)
  radius = 1 + rng.below(6)  // in pitches

  var clear = List<ClearSpot>(), on_paper = List<(Int, Text)>()
  for number in 0..rng.below(40) {
    (column, row) = (rng.below(11) - 5, rng.below(11) - 5)
    clear.push(spot_at("{number}", as_read(x + column * pitch), as_read(y + row * pitch)))
    square = column * column + row * row
    if square < radius * radius { on_paper.push((square, "{number}")) }
  }

  middle = Position { x_mm: as_read(x), y_mm: as_read(y) }
  expect nearest(clear, middle, as_read(radius * pitch), doubtful()).map(spot => spot.name)
    == on_paper.sorted().first_items(8).map(spot => spot.1)
}

test "finer positions and radii are rounded to four places" {
  clear = [spot_at("a", 1.000_04, 0.0), spot_at("b", 0.999_96, 0.0), spot_at("c", -0.999_94, 0.0)]
  expect names_near(clear, 1.000_06) == "c a b"
  expect names_near(clear, 1.000_04) == "c"
}

test "the largest radius reaches from one corner of the positions to the other" {
  corner = Position { x_mm: -10_000.0, y_mm: -10_000.0 }
  expect nearest([spot_at("a", 10_000.0, 10_000.0)], corner, 100_000.0, doubtful()).size == 1
}

test "a majority within the tolerance chooses a fit" {
  expect winner_among([230.0]) == 250.0
  expect winner_among([145.0, 160.0, 900.0]) == 150.0
}

test "nothing is chosen by no one, by half, or by neighbors that are near no fit" {
  expect winner_among([]) is none
  expect winner_among([145.0, 900.0]) is none
  expect winner_among([229.0]) is none
}

test "nothing is chosen if any neighbor is near a second fit" {
  expect winner_among([150.0, 150.0, 250.0]) is none
  expect winner_among([262.0]) is none
}
