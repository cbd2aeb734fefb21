// Permutation groups over any items that can be ordered.

pub module
