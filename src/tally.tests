type SmallNode = Int where 0 <= it <= 2

test "a tally agrees with Nat" (steps: List<(SmallNode, List<u64>, Size)>) {
  var tally = Tally(3), expected = List.filled(3, Nat.zero())
  for (node, limbs, factor) in steps {
    amount = Nat.from_limbs(limbs)
    tally.add_limbs(node, amount.limbs, factor)
    expected[node] = expected[node].add(amount.mul(Nat.from_u64(u64(factor))))
  }

  for node, count in expected {
    expect tally.count(node) == count
    expect tally.nodes.count(listed => listed == node) == if count.is_zero() { 0 } else { 1 }
  }
}

test "a carry runs through every limb" {
  var tally = Tally(1)
  tally.add_limbs(0, [u64.max_value(), u64.max_value()], 1)
  tally.increment(0)
  expect tally.count(0) == Nat.from_u64(1).shl(128)
}
