// The median, which both the rest point and the reaches go by.

// Fewer than half of the values are below it, and at least half are no higher.
pub spec fn is_median(middle: Int, values: [Int]) -> Bool {
  2 * values.count(each => each < middle) < values.size <= 2 * values.count(each => each <= middle)
}

// The median ignores a spasm or a missed try. Of two middles it takes the smaller, which for a
// push is the easier to reach.
pub fn median(values: [Int]) -> Int {
  require not values.is_empty()
  claim is_median(result, values) and values.has(result)

  sorted = values.sorted()
  middle = (sorted.size - 1) / 2
  sorted[middle]
}
