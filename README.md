# weave

A weaving language for strip cloth, written in Stet. SPEC.md says what it's for.
