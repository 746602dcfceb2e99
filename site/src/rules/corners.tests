import math { tau }
import ./geometry { polar }

fn ring(y: F64, radius: F64) -> List<Point> {
  List.filled_by(61, i => Point { y } + polar(radius, tau * F64(i) / 60.0))
}

test "snowflakes take no corner from a snowman" {
  snowman: List<List<Point>> = [ring(270.0, 230.0), ring(-120.0, 160.0), ring(-390.0, 110.0)]
  flakes = List.filled_by(8, i => {
    [Point { x: 900.0 * F64(i % 2) - 450.0, y: 100.0 * F64(i) - 450.0 }].list()
  })

  in_snow = pick(snowman + flakes)
  expect pick(snowman).all(corner => in_snow.has(corner))
}
