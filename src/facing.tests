import ./helpers { at }

fn aspects(mark: Point, facing: Facing, camera: Point) -> List<Aspect> {
  actor = Actor { letter: 'A', mark }
  Aspect.all.filter(aspect => ActorView { actor, facing, aspect }.is_seen_from(camera))
}

test "a point at exactly 45 or 135 degrees has both views" {
  cameras = [at(6, 3), at(5, 1), at(7, 5), at(3, 2), at(1, 3), at(3, 7), at(2, 5)]
  expect cameras.map(camera => aspects(at(4, 4), Vector { east: 2, north: 1 }, camera)) == [
    [:front],
    [:front, :profile],
    [:front, :profile],
    [:profile],
    [:profile, :back],
    [:profile, :back],
    [:back],
  ]
}

test "a point that's too near 45 degrees for a float to tell has just one view" {
  far = 50_000_000_000_000_000
  expect aspects(at(1, 1), Direction.east.facing, at(far + 1, far)) == [:front]
  expect aspects(at(1, 1), Direction.east.facing, at(far, far + 1)) == [:profile]
}
