# permgroups

Permutation groups over any ordered items, as a Stet package. SPEC.md says what it's to do.
