// Why a fit has no strengths to give.

// A warning that no ranking put any of the `others` above any of the `winners`. The stronger the
// winners are made, the better they fit, without end.
pub data Unbeaten<Item: Key + Copy + Owned> { winners: List<Item>, others: List<Item> }

Unbeaten<Item: Key + Copy + Owned + Shown> is Shown {
  fn text(self) -> Text {
    // The smaller side is the one that a reader will want to look into.
    finding = if @winners.size <= @others.size {
      "no other item was ever ranked above {@winners}"
    } else {
      "no other item was ever ranked below {@others}"
    }

    "the strengths have no finite estimate, since {finding}"
  }
}

// A warning that nobody beat anybody in another of these parts. Making a whole part stronger fits
// just as well, so there's no single estimate.
pub data NeverCompared<Item: Key + Copy + Owned> { parts: List<List<Item>> }

NeverCompared<Item: Key + Copy + Owned + Shown> is Shown {
  fn text(self) -> Text {
    "the strengths have no single estimate, since these parts were never compared: {@parts}"
  }
}
