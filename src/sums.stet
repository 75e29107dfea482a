// Lemmas on sums and counts, which know nothing of roofs.

pub proof fn sums_add_up<T: Exact>(
  items: [T],
  whole: fn(T) -> Int,
  one: fn(T) -> Int,
  other: fn(T) -> Int,
) {
  require every item in items { whole(item) == one(item) + other(item) }
  claim items.sum(whole) == items.sum(one) + items.sum(other)
}

pub proof fn count_is_no_more(numbers: [Int], narrow: fn(Int) -> Bool, wide: fn(Int) -> Bool) {
  require every number in numbers { not narrow(number) or wide(number) }
  claim numbers.count(narrow) <= numbers.count(wide)
}
