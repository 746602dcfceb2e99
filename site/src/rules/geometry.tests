fn at(x: F64, y: F64) -> Point { Point { x, y } }

// It doubles the size, turns a quarter clockwise on the screen, and moves 10 to the right.
const pose = Pose { axis: Point { y: 2.0 }, origin: Point { x: 10.0 } }

expect pose.place(at(3, 1)) == at(8, 6)
expect pose.inverse().place(at(8, 6)) == at(3, 1)
expect pose.then(Pose { origin: at(1, 1) }).place(at(3, 1)) == at(9, 7)
expect Pose { origin: at(1, 1) }.then(pose).place(at(3, 1)) == at(6, 8)
expect Pose.pinning(at(3, 1), at(8, 6), at(0, 2)) == pose

expect at(2, 3).distance_to_segment(at(0, 0), at(4, 0)) == 3.0
expect at(7, 4).distance_to_segment(at(0, 0), at(4, 0)) == 5.0
expect at(3, 4).distance_to_segment(at(0, 0), at(0, 0)) == 5.0

expect at(2, 3).nearest_on([at(0, 0), at(4, 0), at(4, 9)]) == at(4, 3)
expect at(2, 2).nearest_on([at(0, 0), at(4, 0), at(4, 8)]) == at(2, 0)
expect at(2, 3).nearest_on([at(1, 1)]) == at(1, 1)

expect Circle.around([at(1, 1), at(7, 9), at(4, 4)]) == Circle { center: at(4, 5), radius: 5.0 }
expect subdivided([at(0, 0), at(8, 0), at(8, 1)], 5.0) == [at(0, 0), at(4, 0), at(8, 0), at(8, 1)]
