import math { tau }
import random
import ./geometry { polar }

fn ring(y: F64, radius: F64) -> List<Point> {
  List.filled_by(61, i => Point { y } + polar(radius, tau * F64(i) / 60.0))
}

test "snowflakes take no corner from a snowman" {
  snowman: List<List<Point>> = [ring(270.0, 230.0), ring(-120.0, 160.0), ring(-390.0, 110.0)]
  flakes = List.filled_by(8, i => {
    [Point { x: 900.0 * F64(i % 2) - 450.0, y: 100.0 * F64(i) - 450.0 }].list()
  })

  in_snow = pick(snowman + flakes)
  expect pick(snowman).all(corner => in_snow.has(corner))
}

test "dots get the corners that are left over, and never an outline's" (seed: u32) {
  var rng = random.new(seed)
  rings =
    List.filled_by(rng.below(4), _ => ring(F64(rng.between(-250, 250)), F64(rng.between(60, 250))))
  dots = List.filled_by(rng.below(20), _ => polar(500.0 * rng.float(), tau * rng.float()))
  var drawing = rings + dots.map(dot => [dot].list())
  if rng.chance(0.5) { drawing = dots.map(dot => [dot].list()) + rings }
  picked = pick(drawing)
  expect pick(rings).all(corner => picked.has(corner))
  expect picked.size == 14 or dots.all(dot => picked.any(corner => corner.distance(dot) < spacing))
}
