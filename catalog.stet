// Numbers a caller's items from 0, so that the rest of the package can work on positions.

import ./problem { Problem }

pub type Catalog<Item: Key + Copy + Owned> {
  pub readonly items: List<Item>,
  positions: Map<Item, Size>,
}
  claim every position, item in @items { @positions.get(item) == position }
  claim every item, position in @positions { @items.get(position) == item }

pub fn Catalog.new(items: [Item]) -> Catalog<Item> fails Problem {
  claim succeeds == items.all_distinct(item => item)
  claim if succeeds { result.items == items }

  var positions = Map<Item, Size>()
  for position, item in items {
    invariant every at in 0..position { positions.get(items[at]) == at }
    invariant every known, at in positions { at < position and items[at] == known }

    if positions.put(item, position) is not none { fail :repeated_item(position) }
  }

  Catalog { items: copy items, positions }
}

pub fn Catalog.items_at(self, positions: [Size]) -> List<Item> {
  proved require every position in positions { position < @items.size }
  claim result.size == positions.size
  claim every place, item in result { item == @items[positions[place]] }
  claim if positions.all_distinct(position => position) { result.all_distinct(item => item) }

  positions.map(position => @items[position])
}

pub fn Catalog.position_of(self, item: Item) -> Size? { @positions.get(item) }

// Checks a caller's ranking, and returns the position of each of its items.
pub fn Catalog.positions_of(self, ranking: [Item]) -> List<Size> fails Problem {
  claim succeeds == (ranking.all_distinct(item => item) and ranking.all(item => @items.has(item)))
  claim if succeeds {
    result.size == ranking.size and result.all_distinct(position => position)
  }

  claim if succeeds {
    every place, position in result { @items.get(position) == ranking[place] }
  }

  var positions = List<Size>(), seen = Set<Size>()
  for place, item in ranking {
    invariant positions.size == place and positions.all_distinct(position => position)
    invariant every at, position in positions { @items.get(position) == ranking[at] }
    invariant every position: Size { seen.has(position) == positions.has(position) }

    position = @positions.get(item) else fail :unknown_item(place)
    if not seen.add(position) { fail :repeated_item(place) }
    positions.push(position)
  }

  positions
}

// Checks a caller's field, and returns a catalog of just its items, in this one's order.
pub fn Catalog.narrowed(self, field: [Item]) -> Catalog<Item> fails Problem {
  claim succeeds == (field.all_distinct(item => item) and field.all(item => @items.has(item)))
  claim if succeeds { result.items == @items.filter(item => field.has(item)) }

  positions = @positions_of(field).sorted()
  proof picking_in_order_filters(@items, positions, field)
  Catalog.new(@items_at(positions))
}

proof fn picking_in_order_filters<Item: Exact>(items: [Item], positions: [Size], field: [Item]) {
  require every at, position in positions {
    position < items.size and every earlier in positions[..at] { earlier < position }
  }

  require every position, item in items { positions.has(position) == field.has(item) }
  claim positions.map(position => items[position]) == items.filter(item => field.has(item))
  decreases items.size

  if items.last() is some(last) {
    earlier = positions[..positions.size - Int(field.has(last))]
    picking_in_order_filters(items[..items.size - 1], earlier, field)
  }
}

// Checks the rankings that a model is to be fitted to, and returns them as positions.
pub fn Catalog.observations(self, rankings: [List<Item>]) -> List<List<Size>> fails Problem {
  claim succeeds == can_fit(@items, rankings)
  claim if succeeds {
    result.size == rankings.size and result.any(ranking => not ranking.is_empty())
  }

  claim if succeeds {
    every index, ranking in result {
      ranking.size == rankings[index].size
        and ranking.all_distinct(position => position)
        and every place, position in ranking { @items.get(position) == rankings[index][place] }
    }
  }

  if rankings.all(ranking => ranking.is_empty()) { fail :no_rankings }
  List.filled_by(rankings.size, index => {
    @positions_of(rankings[index]) catch problem { fail Problem.bad_ranking(index, problem) }
  })
}

// Whether a model of these items can be fitted to these rankings.
pub spec fn can_fit<Item: Exact>(items: [Item], rankings: [List<Item>]) -> Bool {
  items.all_distinct(item => item)
    and (any ranking in rankings { ranking.size > 0 })
    and every ranking in rankings {
      ranking.all_distinct(item => item) and every item in ranking { items.has(item) }
    }
}
