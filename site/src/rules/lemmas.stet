// Facts about lists that the proofs need, and that std doesn't have.

proof fn count_by_parts<T: Exact, U: Exact>(parts: [T], items: fn(T) -> List<U>, item: U) {
  claim parts.flat_map(items).count_of(item) == parts.sum(part => items(part).count_of(item))
}

// Reordering the parts only reorders their items.
pub proof fn parts_reordered<T: Exact, U: Exact>(a: [T], b: [T], items: fn(T) -> List<U>) {
  require is_permutation(a, b)
  claim is_permutation(a.flat_map(items), b.flat_map(items))

  // Each item's count is a sum over the parts, and a sum doesn't depend on their order.
  prove every item in a.flat_map(items) + b.flat_map(items) {
    a.flat_map(items).count_of(item) == b.flat_map(items).count_of(item)
  } by {
    count_by_parts(a, items, item)
    count_by_parts(b, items, item)  // Each side's count is the sum of its parts' counts.

    // Those sums have the same terms, in another order.
    permutation_sum(a, b, part => items(part).count_of(item))
  }
}
