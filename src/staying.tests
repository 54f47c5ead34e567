import vectors { vec3 }
import ./freedom { Slide }

test "the start only wins if it fits strictly better than the shifted pose" {
  (origin, quota) = ([Point.zero()], Quota { least: 1, most: 1, precision: each(0.0, 10.0) })
  found = pair_up(origin, Tree(origin), Pose { shift: vec3(0.0, 1.0, 0.0) }, quota)
  slide: Motion = :slide(Slide { direction: vec3(each(1.0, -1.0), 0.0, 0.0), grip: 0.0 })

  (start_y, y) = each((-1.5, 1.0), (-1.0, 1.0), (-0.5, -0.5))
  start = Pose { shift: vec3(2.0, start_y, 0.0) }
  stayed = stay(origin, Tree(origin), start, found, [slide], quota)
  expect stayed.best.pose.shift == vec3(2.0, y, 0.0) and stayed.fell_back == (y == start_y)
}
