type Price = Int where -5 <= it <= 5

fn price_of(slots: [Size], costs: [[Price?; 3]; 3], sharing: Price?) -> Int? {
  var total = 0
  for item, slot in slots {
    total += try costs[item][slot]
    if item > 0 and slot == slots[item - 1] { total += try sharing }
  }

  total
}

test "is as cheap as the best of all orderly choices" (costs: [[Price?; 3]; 3], sharing: Price?) {
  var prices = List<Int>()
  for a in 0..3 {
    for b in a..3 {
      for c in b..3 {
        if price_of([a, b, c], costs, sharing) is some(price) { prices.push(price) }
      }
    }
  }

  found = cheapest(
    3,
    3,
    (item, slot) => costs[item][slot],
    (_, from, to) => if from == to { sharing } else { 0 },
  )
  if found is some(slots) {
    expect slots.size == 3 and slots.is_sorted()
    expect price_of(slots, costs, sharing) is some(price) and prices.min() == price
  } else {
    expect prices.is_empty()
  }
}

expect cheapest(1, 0, (_, _) => 0, (_, _, _) => 0) is none
expect cheapest(0, 0, (_, _) => 0, (_, _, _) => 0)?.size == 0
