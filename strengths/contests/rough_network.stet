// Plain springs that are roughly the same as a curvature's, for guessing how the items will move.

import ./hub { Hub }
import ./pools { Pool }
import ./springs { Network, Spring }

// A strong item stands in for each pool's mean, and is kept until the pool's strength has doubled.
// Always taking the strongest would make a mere chain of a large field whose strengths fall slowly.
//
// An item with under a tenth of the strength hardly moves the mean, and standing in for it would
// pin that item down. So there a joint stands in, tied as firmly as the springs that it takes over
// from.
pub fn rough_network(size: Size, pools: [Pool], stiffnesses: [F64], hub: Hub?) -> Network {
  // The hub is the first joint.
  var springs = hub?.springs_to(size) else [], joints = Size(Int(hub is not none))
  var stand_in = Size(0), share_stood_for = 0.0, stiffness_held = 0.0, rival_share = 0.0
  for at, pool in reverse pools {
    if pool.is_last {
      (share_stood_for, rival_share) = (0.0, 1.0)
      continue
    }

    if share_stood_for < 0.5 {
      if rival_share < 0.1 {
        springs.push(Spring { from: size + joints, to: stand_in, stiffness: stiffness_held })
        stand_in = size + joints
        joints += 1
      } else {
        stand_in = pool.rival
      }

      (share_stood_for, stiffness_held) = (1.0, 0.0)
    }

    springs.push(Spring { from: pool.item, to: stand_in, stiffness: stiffnesses[at] })
    stiffness_held += stiffnesses[at]
    share_stood_for *= pool.rest
    rival_share = max(pool.share, rival_share * pool.rest)
  }

  Network.new(size, joints, springs)
}
