fn levels(pairs: [(Price, i128)]) -> List<Level> {
  pairs.map(((price, total)) => Level { price, total })
}

test "only the levels that differ are sent, best first" {
  expect changes(:buy, levels([(12, 1), (11, 2), (10, 3)]), levels([(11, 2), (10, 4), (9, 5)]))
    == levels([(12, 0), (10, 4), (9, 5)])
  expect changes(:sell, levels([(11, 2), (12, 1)]), levels([(10, 6), (11, 2)]))
    == levels([(10, 6), (12, 0)])
}

test "a view may be unchanged, new or emptied" {
  side = each(Side.all)
  one = levels([(5, 1)])
  expect changes(side, one, one) == []
  expect changes(side, [], one) == one
  expect changes(side, one, []) == levels([(5, 0)])
}
