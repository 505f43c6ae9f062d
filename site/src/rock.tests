import ./vector { at }

const block = Rock { outline: [at(0.0, 0.0), at(100.0, 0.0), at(100.0, 200.0), at(0.0, 200.0)] }

test "the nearest place is on an edge, or else at a corner" {
  expect block.nearest(at(130.0, 50.0))
    == Contact { point: at(100.0, 50.0), along: 150.0, outward: at(1.0, 0.0), gap: 30.0 }
  expect block.nearest(at(103.0, -4.0))
    == Contact { point: at(100.0, 0.0), along: 100.0, outward: at(0.6, -0.8), gap: 5.0 }
}

test "a point inside has a negative gap, and the way out is still outward" {
  contact = block.nearest(at(50.0, 8.0))
  expect contact.gap == -8.0 and contact.outward == at(0.0, -1.0)
}

test "a walk along the outline turns its corners" {
  expect block.point_at(40.0, height: 10.0) == at(40.0, -10.0)
  expect block.point_at(150.0, height: 10.0) == at(110.0, 50.0)
}
