// Permutation groups over any items that can be ordered.

pub module

import ./src/natural

pub type Natural = natural.Natural
