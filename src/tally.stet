// A count of any size for each node of a graph. Most of the program's time goes into adding to
// these, so they're changed in place and keep their memory, where a Nat would allocate each time.
import big { Nat }

pub type Tally {
  limbs: List<List<u64>>,               // As in a Nat, so a count of zero has none.
  pub readonly nodes: List<Size> = [],  // Those whose counts aren't zero.
}

pub fn Tally.new(node_count: Size) -> Tally {
  Tally { limbs: List.filled(node_count, List<u64>()) }
}

pub fn Tally.count(self, node: Size) -> Nat { Nat.from_limbs(@limbs[node]) }

pub fn Tally.clear(edit self) {
  for node in @nodes { @limbs[node].clear() }
  @nodes.clear()
}

pub fn Tally.increment(edit self, node: Size) { @add_limbs(node, [1], 1) }

// Adds `factor` times the count that another tally has for `from`.
pub fn Tally.add(edit self, node: Size, other: Tally, from: Size, factor: Size) {
  @add_limbs(node, other.limbs[from], factor)
}

fn Tally.add_limbs(edit self, node: Size, amount: [u64], factor: Size) {
  if amount.is_empty() or factor == 0 { return }
  edit total = @limbs[node]
  if total.is_empty() { @nodes.push(node) }

  var carry: i128 = 0, at = 0
  while at < amount.size or carry > 0 {
    if at == total.size { total.push(0) }
    if at < amount.size { carry += i128(amount[at]) * factor }
    carry += total[at]
    total[at] = u64.wrap(carry)
    carry >>= 64
    at += 1
  }
}
