import ./plane { whole }

// The middle value, or the lower of the two middle ones.
pub fn median(values: [Int]) -> Int {
  require values.size > 0

  // However wild one value is, the median stays among the others.
  claim every low: Int, high: Int {
    if all_but_one_within(values, low, high) { low <= result <= high }
  }

  sorted = values.sorted()
  middle = (sorted.size - 1) / 2
  prove every low: Int, high: Int {
    if all_but_one_within(values, low, high) { low <= sorted[middle] <= high }
  } by {
    inner_values_are_within(values, sorted, middle, low, high)
  }

  sorted[middle]
}

// The median of `count` measurements, rounded down to a step, of which there are `steps_in_unit`.
// It goes by whole steps so that it can use `median`, whose claim is proved for whole numbers.
pub fn median_measure(count: Size, steps_in_unit: F64, measure: fn(Size) -> F64) -> F64 {
  F64(median(List.filled_by(count, at => whole(measure(at) * steps_in_unit)))) / steps_in_unit
}

// How far the median can move if one value is changed, added or taken away.
pub fn leeway(values: [Int]) -> Int {
  require values.size > 0

  sorted = values.sorted()
  middle = (sorted.size - 1) / 2
  (below, above) = (sorted[max(middle - 1, 0)], sorted[min(middle + 1, sorted.size - 1)])
  max(sorted[middle] - below, above - sorted[middle])
}

pub spec fn all_but_one_within(values: [Int], low: Int, high: Int) -> Bool {
  values.size >= 3 and values.count(value => not low <= value <= high) <= 1
}

// If an inner value were outside the range, the first or the last would be a second one.
proof fn inner_values_are_within(values: [Int], sorted: [Int], at: Int, low: Int, high: Int) {
  require is_permutation(values, sorted), 0 <= at < sorted.size
  require sorted[0] <= sorted[at] <= sorted[sorted.size - 1]
  claim if all_but_one_within(values, low, high) and 0 < at < sorted.size - 1 {
    low <= sorted[at] <= high
  }

  // For a value below the range.
  two_are_counted(sorted, 0, at, value => not low <= value <= high)

  // For a value above it.
  two_are_counted(sorted, at, sorted.size - 1, value => not low <= value <= high)
}

proof fn two_are_counted(values: [Int], first: Int, second: Int, is_counted: fn(Int) -> Bool) {
  claim if 0 <= first < second < values.size
      and is_counted(values[first])
      and is_counted(values[second]) {
    values.count(is_counted) >= 2
  }
}

expect median([7]) == 7
expect median([3, 900, 1]) == 3
expect median([4, 2, -900, 3]) == 2
expect median_measure(3, 100.0, at => [9.0, 1.259, -4.0][at]) == 1.25

test "one value can't move the median past its leeway" (
  a: i16,
  b: i16,
  rest: List<i16>,
  other: i16,
) {
  others = ([a, b][..] + rest).map(value => Int(value))
  values = others + [Int(other)]
  for changed in [
    others,
    others + [-99_999],
    others + [99_999],
    values + [-99_999],
    values + [99_999],
  ] {
    expect (median(changed) - median(values)).abs() <= leeway(values)
  }
}
