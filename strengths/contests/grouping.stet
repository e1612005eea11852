// Finds the items that a climb has settled against each other, so that the next can move them as
// one.

import ../../defeats
import ./derivatives { Derivatives }
import ./springs { Spring }

// A spring with this many times a climb's negligible slope as its stiffness has settled to within
// about a millionth, so later climbs can treat it as rigid.
const firmness = 1e12

// Numbers the groups that are held together by firm springs, and returns each item's group. The
// stiffest spring always counts, so there are fewer groups than items.
pub fn firm_groups(here: Derivatives) -> List<Size> {
  var springs = here.hub.map(hub => hub.springs_to(hub.strongest)) else []
  for at, pool in here.pools {
    springs.push(Spring { from: pool.item, to: pool.rival, stiffness: here.stiffnesses[at] })
  }

  springs.retain(spring => spring.from != spring.to)
  firm = firmness * here.negligible_slope
  least = min(firm, springs.map(spring => spring.stiffness).max() else firm)
  links = springs
    .filter(spring => spring.stiffness >= least)
    .map(spring => (Int(spring.from), Int(spring.to)))
  defeats.graph_of(here.logs.size, links).connected_components().labels.map(group => Size(group))
}
