// Facts about lists that several proofs use.

pub proof fn filter_keeps_distinct<T: Exact, K: Exact>(
  items: [T],
  keep: fn(T) -> Bool,
  key: fn(T) -> K,
) {
  require items.all_distinct(key)
  claim items.filter(keep).all_distinct(key)

  if items.last() is some(last) {
    filter_keeps_distinct(items[..items.size - 1], keep, key)
    filter_join(items[..items.size - 1], [last], keep)
  }
}
