test "each shape takes the number of faults that it should" {
  (shape, size, needed) = each(
    (Shape.paths, 10, 10),
    (Shape.quorum, 21, 11),
    (Shape.gossip, 10, 10),
    (Shape.chain, 1000, 2),
    (Shape.log, 10, 3),
  )

  expect faultline.find_weakness(needed - 1, faults => run(shape, size, faults)) == :survived
  verdict = faultline.find_weakness(needed + 5, faults => run(shape, size, faults))
  expect verdict is :weakness(faults) and faults.size == needed
}
