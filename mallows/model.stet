import ../catalog { Catalog }
import ../orders/swaps
import ../problem { Problem }
import ../uniform { Uniform }
import ./noise { Noise, pick_skip }

// Rankings near a reference order. Each pair that's swapped multiplies a ranking's probability by
// the noise, so 0 always gives the reference, and 1 makes every order equally likely.
pub type Mallows<Item: Key + Copy + Owned> { catalog: Catalog<Item>, pub readonly noise: Noise }

// The reference lists each item once, best first. The noise is from 0 to 1.
pub fn Mallows.new(reference: [Item], noise: F64) -> Mallows<Item> fails Problem {
  claim succeeds == (0.0 <= noise <= 1.0 and reference.all_distinct(item => item))
  claim if succeeds { result.reference() == reference and result.noise == noise }

  Mallows { catalog: Catalog.new(reference), noise: Noise.of(noise) else fail :bad_noise(noise) }
}

pub fn Mallows.reference(self) -> [Item] { @catalog.items }

// Draws a ranking of all the items, best first. It calls `random` once for each place, for a number
// that's at least 0 and less than 1.
pub fn Mallows.draw(self, random: fn() -> F64) -> List<Item> fails Problem {
  claim if succeeds {
    result.size == @reference().size and result.all_distinct(item => item)
  }

  claim if succeeds {
    every item in result { @reference().has(item) }
  }

  claim if succeeds and @noise == 0.0 { result == @reference() }

  @draw_top(@reference().size, random)
}

// Draws just the first `count` places, or all of them if there are fewer. They're the ones that
// `draw` would begin with, given the same numbers.
pub fn Mallows.draw_top(self, count: Size, random: fn() -> F64) -> List<Item> fails Problem {
  claim if succeeds { result.size == min(count, @reference().size) }
  claim if succeeds { result.all_distinct(item => item) }
  claim if succeeds {
    every item in result { @reference().has(item) }
  }

  claim if succeeds and @noise == 0.0 { result == @reference()[..result.size] }

  size = @reference().size
  @catalog.items_at(draw_positions(@noise, size, uniform.collect(min(count, size), random)))
}

fn draw_positions(noise: Noise, size: Size, numbers: [Uniform]) -> List<Size> {
  proved require numbers.size <= size
  claim result.size == numbers.size and result.all_distinct(position => position)
  claim every position in result { position < size }
  claim if noise == 0.0 {
    every place, position in result { position == place }
  }

  skips = List.filled_by(numbers.size, place => pick_skip(noise, size - place, numbers[place]))
  swaps.ranking_of(skips)
}
