// Permutation groups over any items that can be ordered.

pub module

import ./src/natural
import ./src/permutation

pub type Natural = natural.Natural
pub type Permutation<T: Ordered + Key + Copy + Owned> = permutation.Permutation<T>
pub type NotAPermutation = permutation.NotAPermutation
