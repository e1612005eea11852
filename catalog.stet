// Numbers a caller's items from 0, so that the rest of the package can work on positions.

import ./problem { Problem }

pub type Catalog<Item: Key + Copy + Owned> {
  pub readonly items: List<Item>,
  positions: Map<Item, Size>,
}
  claim every position, item in @items { @positions.get(item) == position }
  claim every item, position in @positions { @items.get(position) == item }

pub fn Catalog.new(items: [Item]) -> Catalog<Item> fails Problem {
  claim succeeds == items.all_distinct(item => item)
  claim if succeeds { result.items == items }

  var positions = Map<Item, Size>()
  for position, item in items {
    invariant every at in 0..position { positions.get(items[at]) == at }
    invariant every known, at in positions { at < position and items[at] == known }

    if positions.put(item, position) is not none { fail :repeated_item(position) }
  }

  Catalog { items: copy items, positions }
}

pub fn Catalog.items_at(self, positions: [Size]) -> List<Item> {
  proved require every position in positions { position < @items.size }
  claim result.size == positions.size
  claim every place, item in result { item == @items[positions[place]] }
  claim if positions.all_distinct(position => position) { result.all_distinct(item => item) }

  positions.map(position => @items[position])
}
