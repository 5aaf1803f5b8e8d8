// The states along one path from the root, which can still get more arcs.

import ./graph { Arc }
import ./pairs { Pair }

must not panic

// `pairs` leads from the root to the deepest state. All the states' arcs share one list, and
// `starts` says where each state's begin. Proofs see them as `levels`, with the root's first.
pub type Trail {
  pub readonly pairs: List<Pair>,
  arcs: List<Arc>,
  starts: List<Size>,
  pub readonly levels: ProofOnly<List<List<Arc>>>,
}
  claim @levels.size == @pairs.size + 1 and @starts.size == @levels.size
  claim every j in 0..@starts.size {
    @starts[j] <= @arcs.size and every i in 0..j { @starts[i] <= @starts[j] }
  }
  claim every depth in 0..@pairs.size {
    @levels[depth] == @arcs[@starts[depth]..@starts[depth + 1]]
  }
  claim @levels[@pairs.size] == @arcs[@starts[@pairs.size]..]

pub fn Trail.new() -> Trail {
  claim result.pairs.is_empty() and result.levels[0].is_empty()

  Trail { pairs: [], arcs: [], starts: [0], levels: proof_only([[]]) }
}

// Returns the deepest state's arcs.
pub fn Trail.deepest(self) -> [Arc] {
  claim result == @levels[@pairs.size]

  @arcs[@starts[@pairs.size]..]
}

// Gives the deepest state an arc.
pub fn Trail.push(edit self, arc: Arc) {
  claim @pairs == old @pairs
  claim @levels == (old @levels)[..@pairs.size] + [(old @levels)[@pairs.size] + [arc]]

  @arcs.push(arc)
  @levels = proof_only(@levels[..@pairs.size] + [@levels[@pairs.size] + [arc]])
}

// Adds a state with no arcs, which this pair leads to.
pub fn Trail.descend(edit self, pair: Pair) {
  claim @pairs == old @pairs + [pair] and @levels == old @levels + [[]]

  @pairs.push(pair)
  @starts.push(@arcs.size)
  @levels = proof_only(@levels + [[]])
}

// Drops the deepest state, and returns the pair that led to it.
pub fn Trail.ascend(edit self) -> Pair {
  proved require @pairs.size > 0
  claim @pairs + [result] == old @pairs and @levels == (old @levels)[..old @pairs.size]

  @levels = proof_only(@levels[..@pairs.size])
  @arcs.truncate(@starts.pop() else never)
  @pairs.pop() else never
}
