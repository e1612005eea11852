// An order of all the items that ends with those that no ranking lists. They belong at the end of
// any fitted reference, so a search only has to look at the rest.

pub type Lineup {
  pub readonly order: List<Size>,
  pub readonly places: List<Size>,  // Where each item comes in the order.
  pub readonly listed: Size,        // How many of the items are listed.
}
  claim is_order(@order, @order.size) and @listed <= @order.size

// Lines up the numbers below `size`. The listed ones, which may be given more than once, are sorted
// by their keys, lowest first. Ties go by number, and so do the other items.
pub fn Lineup.new(size: Size, listed_items: [Size], key_of: fn(Size) -> Int) -> Lineup {
  claim result.order.size == size

  var is_listed = List.filled(size, false)
  for item in listed_items { is_listed[item] = true }

  var order = List.filled_by(size, item => Size(item))
  order.sort_by_int(item => if is_listed[item] { key_of(item) } else { Int.max_value() })
  Lineup { places: places_in(order), order, listed: is_listed.count(flag => flag) }
}

// Returns where each number comes in an order of them all.
pub fn places_in(order: [Size]) -> List<Size> {
  var places = List.filled(order.size, Size(0))
  for place, item in order { places[item] = place }
  places
}

// Whether it has each of the numbers below `size` once.
pub spec fn is_order(order: [Size], size: Int) -> Bool {
  order.size == size and order.all_distinct(item => item) and every item in order { item < size }
}
