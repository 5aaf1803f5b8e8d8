# wordforms
Pairs written word forms with their stems and grammar, in one small graph that can be walked either way. SPEC.md says what it's for.
