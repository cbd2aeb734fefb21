// This file is only here for its proofs, and the package's users can't import it.
import ./src/permutation { Permutation }

pub fn rebuilt_from_its_cycles(original: Permutation<Int>) -> Permutation<Int> {
  claim succeeds and result == original

  cycles = original.cycles()
  rebuilt = Permutation<Int>.from_cycles(cycles)
  prove every cycle in cycles {
    every at in 0..cycle.size {
      rebuilt.apply(cycle[at]) == cycle[if at + 1 == cycle.size { 0 } else { at + 1 }]
        and original.apply(cycle[at]) == rebuilt.apply(cycle[at])
    }
  }

  proof permutation.equality_compares_images(rebuilt, original)
  rebuilt
}
