// General proofs about visiting a list's items in another order, by their positions.

// A position that's past the end weighs nothing.
pub spec fn weight_at<T: Exact>(items: [T], at: Size, weight: fn(T) -> Int) -> Int {
  if at < items.size { weight(items[at]) } else { 0 }
}

// A total over a list doesn't change if its items are visited in another order, once each.
pub proof fn visits_each_once<T: Exact>(visits: [Size], items: [T], weight: fn(T) -> Int) {
  require items.size <= 1 << 56
  require every box: Size { visits.count_of(box) == Int(box < items.size) }
  claim visits.sum(at => weight_at(items, at, weight)) == items.sum(weight)

  if items.size > 0 {
    last = Size(items.size - 1)
    prove visits.count_of(last) == 1
    if visits.find(last) is some(at) {
      rest = visits.without(at)
      visits_each_once(rest, items[..last], weight)
      prove every box in rest { box < last } by { prove rest.count_of(box) > 0 }
      sum_same(
        rest,
        box => weight_at(items[..last], box, weight),
        box => weight_at(items, box, weight),
      )
    }
  }
}

// The same holds for a copy of the list in that order.
pub proof fn picks_each_once<T: Exact>(
  visits: [Size],
  items: [T],
  picked: [T],
  weight: fn(T) -> Int,
) {
  require items.size <= 1 << 56
  require every box: Size { visits.count_of(box) == Int(box < items.size) }
  require picked.size == visits.size
  require every turn, at in visits { at < items.size and identical(picked[turn], items[at]) }
  claim picked.sum(weight) == items.sum(weight)

  visits_each_once(visits, items, weight)
}
