// Matches items to slots at the least cost, without changing their order.

// The cheapest way to put an item in a slot, and where that leaves the item before it.
data Route { cost: Int, previous: Size }

pub spec fn is_orderly(chosen: [Size], slot_count: Int) -> Bool {
  every j, slot in chosen {
    slot < slot_count and every i in 0..j { chosen[i] <= slot }
  }
}

spec fn leads_back(row: [Route?]) -> Bool {
  every slot, route in row {
    if route is some(known) { known.previous <= slot }
  }
}

// Returns each item's slot, which is never before the previous item's. `cost(item, slot)` prices a
// slot, and `step(item, from, to)` prices it given the previous item's. Either may forbid it with
// none, and if that leaves no way, so is the result.
pub fn cheapest(
  item_count: Size,
  slot_count: Size,
  cost: fn(Size, Size) -> Int?,
  step: fn(Size, Size, Size) -> Int?,
) -> List<Size>? {
  claim if result is some(chosen) { chosen.size == item_count and is_orderly(chosen, slot_count) }

  claim if result is some(chosen) {
    every item in 1..item_count { step(item, chosen[item - 1], chosen[item]) is not none }
  }

  if item_count == 0 { return List<Size>() }
  var routes = List<List<Route?>>()
  for item in 0..item_count {
    invariant every row in routes { leads_back(row) }
    invariant routes.size == item and every done in 1..item {
      every slot, route in routes[done] {
        if route is some(known) { step(done, known.previous, slot) is not none }
      }
    }

    row = List.filled_by(slot_count, slot => {
      own = try cost(item, slot)
      if item == 0 { return some(Route { cost: own, previous: 0 }) }
      var best: Route? = none
      for previous in 0..slot + 1 {
        invariant if best is some(known) {
          known.previous <= slot and step(item, known.previous, slot) is not none
        }

        so_far = routes[item - 1][previous] else continue
        total = so_far.cost + own + (step(item, previous, slot) else continue)
        if best is not some(known) or total < known.cost { best = Route { cost: total, previous } }
      }

      best
    })

    routes.push(row)
  }

  var slot = try routes[item_count - 1].find_min_by(route => (route is none, route?.cost else 0))
  var slots = List<Size>()
  for item, row in reverse routes {
    invariant slots.size == item_count - item
    invariant if 0 < item < item_count { step(item, slot, slots[slots.size - 1]) is not none }
    invariant every j in 1..slots.size { step(item_count - j, slots[j], slots[j - 1]) is not none }
    invariant every j, later in slots {
      slot <= later < slot_count and every i in 0..j { slots[i] >= later }
    }

    slots.push(slot)
    slot = (try row[slot]).previous
  }

  slots.reversed()
}
