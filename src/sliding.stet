// Sums over a window that slides along a list, in one pass however wide the window is.
import ./units { Spread }

// Returns the sum of each `width` items in a row, including the windows that overhang either end.
pub fn sums(items: [Size], width: Spread) -> List<Size> {
  claim result.size == items.size + width - 1
  claim every i, sum in result { sum == first(items, i + 1) - first(items, i + 1 - width) }

  // Each item is in exactly `width` windows.
  claim result.sum() == width * items.sum()

  var windows = List<Size>(), sum = 0
  for i in 0..items.size + width - 1 {
    invariant windows.size == i and sum == first(items, i) - first(items, i - width)
    invariant windows.sum() == stacked(items, i, width)

    if i < items.size { sum += items[i] }
    if i >= width { sum -= items[i - width] }
    windows.push(sum)
    proof stacked_slides(items, i, width)
  }

  proof stacked_past_end(items, items.size + width - 1, width)
  windows
}

// The sum of the first `count` items, or of as many as there are.
pub spec fn first(items: [Size], count: Int) -> Int {
  items[..min(max(count, 0), items.size)].sum()
}

// The sum of the first `count` windows, which comes to the last `width` running totals.
spec fn stacked(items: [Size], count: Int, width: Int) -> Int {
  if width <= 0 { 0 } else { first(items, count) + stacked(items, count - 1, width - 1) }
}

proof fn stacked_slides(items: [Size], count: Int, width: Int) {
  require width >= 0
  claim stacked(items, count + 1, width) - stacked(items, count, width)
    == first(items, count + 1) - first(items, count + 1 - width)

  if width > 0 { stacked_slides(items, count - 1, width - 1) }
}

proof fn stacked_past_end(items: [Size], count: Int, width: Int) {
  require width >= 0 and count + 1 - width >= items.size
  claim stacked(items, count, width) == width * items.sum()

  if width > 0 { stacked_past_end(items, count - 1, width - 1) }
}

expect sums([1, 20, 300], 2) == [1, 21, 320, 300]
expect sums([], 3) == [0, 0]
