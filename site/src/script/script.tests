test "each excuse invents something different" {
  expect answers(:noise).filter_map(lie => lie.mentions) == [:dog, :condition, :ghost, :band]
}

test "no lie contradicts itself, or holds itself up" {
  for lie in all_lies {
    expect not lie.clashes(lie)
    expect lie.mentions != lie.detail.thing
  }
}

test "no two lies share a label" {
  expect Set.of(all_lies.map(lie => lie.label)).size == all_lies.size
}
