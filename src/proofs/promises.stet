// The lemmas behind the promises about merges.
part of promises

// R6's order has no ties, so two lists of the homeless agree on their first `count` items.
proof fn order_is_unique(a: State, b: State, left: [Id], right: [Id], count: Int) {
  require are_homeless_in_order(a, b, left), are_homeless_in_order(a, b, right)
  require 0 <= count <= left.size
  claim count <= right.size and every at in 0..count { left[at] == right[at] }
  decreases count

  if count == 0 { return }
  last = count - 1
  order_is_unique(a, b, left, right, last)
  if right.find(left[last]) is some(in_right) {
    prove left.has(right[last])
    if left.find(right[last]) is some(in_left) {
      // Otherwise each of the two would go before the other.
      prove in_right == last or in_left == last
    }
  }
}

proof fn inclusion_leaves_a_home(larger: State, smaller: State, id: Id) {
  require includes(larger, smaller), is_settled(larger)
  claim not is_homeless(larger, smaller, id) and not is_homeless(smaller, larger, id)

  prove if knows(smaller, id) { knows(larger, id) }
  prove every uid: Int {
    if has_rival(smaller.claims, uid, id) { has_rival(larger.claims, uid, id) }
  }
}
