// Puts the sites in order, best first.

// A site's longest unbroken sighting before the turnoff, in frames, for each direction.
pub data Score { outbound: Size, inbound: Size }

pub fn Score.warning(self) -> Size {
  claim result >= @outbound and result >= @inbound and (result == @outbound or result == @inbound)

  max(@outbound, @inbound)
}

fn Score.tie_breaker(self) -> Size { min(@outbound, @inbound) }

// The better of two scores has the lower key.
pub fn Score.sort_key(self) -> (Int, Int) { (-@warning(), -@tie_breaker()) }

// Whether a site has to be ranked above another. It does if its better direction is longer, or if
// that's a tie and it has more in both together.
pub spec fn beats(one: Score, other: Score) -> Bool {
  lead = max(one.outbound, one.inbound) - max(other.outbound, other.inbound)
  lead > 0 or (lead == 0 and one.outbound + one.inbound > other.outbound + other.inbound)
}

// Returns the positions in `scores`, best first. Of sites that tie in both directions, the one with
// fewer trees cut goes first, and otherwise they keep their order.
pub fn rank(scores: [Score], trees_cut: [Size]) -> List<Int> {
  require trees_cut.size == scores.size

  // Every site is ranked exactly once.
  claim is_permutation(result, range_list(0, scores.size))
  claim every site in result { 0 <= site < scores.size }

  // No site is ranked below one with a shorter warning.
  claim every higher in 0..result.size, lower in higher..result.size {
    scores[result[higher]].warning() >= scores[result[lower]].warning()
  }

  // A site is only above another if it beats it, or ties with it and wins the tie.
  claim every lower in 0..result.size, higher in 0..lower {
    (above, below) = (result[higher], result[lower])
    beats(scores[above], scores[below])
      or (not beats(scores[below], scores[above])
        and (trees_cut[above], above) < (trees_cut[below], below))
  }

  List
    .filled_by(scores.size, site => site)
    .sorted_by(site => (scores[site].sort_key(), trees_cut[site]))
}
