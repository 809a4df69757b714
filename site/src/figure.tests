import ./helpers { drop_at, scroll_of }

fn figure_of(drops: [Drop]) -> Figure { Figure.of_person(scroll_of(drops).people[0]) }

fn pair(dx: Int, dy: Int) -> Figure {
  figure_of([drop_at(300, 300, 100), drop_at(300 + dx, 300 + dy, 100)])
}

// The mud comes in two drops, since one knot can't hold enough for a giant.
fn build_of(mud: Int) -> Build {
  figure_of([drop_at(300, 300, mud / 2), drop_at(300, 300, mud - mud / 2)]).build
}

test "size decides the build" {
  builds = [21, 45, 46, 90, 91, 160, 161, 230, 231].map(mud => build_of(mud))
  expect builds == [:child, :child, :slender, :slender, :sturdy, :sturdy, :stout, :stout, :giant]
}

// Two drops of radius 10 that are d apart have a stretch of √(1 + d²/100).
test "stretch decides the pose" {
  expect (pair(0, 0).stretch, pair(0, 0).pose) == (1.0, :sitting)
  expect (pair(10, 0).stretch, pair(10, 0).pose) == (1.4, :standing)
  expect (pair(0, 15).stretch, pair(0, 15).pose) == (1.8, :bowing)
  expect (pair(12, 16).stretch, pair(12, 16).pose) == (2.2, :striding)
  expect figure_of([0, 10, 20].map(dx => drop_at(300 + dx, 300, 25))).pose == :dancing
}

test "a figure leans the way that its splash slanted" {
  expect pair(10, -10).lean == 0.5 and pair(10, 10).lean == -0.5 and pair(10, 0).lean == 0.0
}

fn belonging_with(specks: Int, y: Int) -> Belonging {
  figure_of(
    List.filled_by(specks, i => drop_at(285 + 6 * i, y, 1)) + [drop_at(300, 300, 50)]
  ).belonging
}

test "the number of specks, and where they fell, decide the belongings" {
  expect [0, 1, 2, 3, 4, 6].map(n => belonging_with(n, 285))
    == [:nothing, :fan, :lantern, :parasol, :kite, :kite]
  expect [1, 2, 3, 4].map(n => belonging_with(n, 315)) == [:staff, :basket, :hoe, :goose]
}
