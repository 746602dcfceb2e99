import ./helpers { path }

fn in_a_row(count: Int) -> List<Point> { path(List.filled_by(count, i => (46 * i, 0))) }

expect broken_by(in_a_row(14), 400.0) is none
expect broken_by(in_a_row(15), 400.0) == :too_many
expect broken_by(in_a_row(1), 400.0) == :too_few

expect broken_by(path([(0, 0), (400, 0), (46, 0)]), 400.0) is none
expect broken_by(path([(0, 0), (400, 0), (45, 9)]), 400.0) == :too_close

expect broken_by(path([(0, 0), (120, 160)]), 400.0) is none
expect broken_by(path([(0, 0), (120, 159), (0, 100)]), 400.0) == :too_bunched
