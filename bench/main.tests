test "each shape takes the number of faults that it should" {
  (system, needed) = each(
    (System.shape(:paths, 10), 10),
    (System.shape(:quorum, 21), 11),
    (System.shape(:gossip, 10), 10),
    (System.shape(:chain, 1000), 2),
    (System.log(:plain, 5, 10), 3),
  )

  expect faultline.find_weakness(needed - 1, faults => system.run(faults)) == :survived
  verdict = faultline.find_weakness(needed + 5, faults => system.run(faults))
  expect verdict is :weakness(faults) and faults.size == needed
}
