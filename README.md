# fossil
A lossless coder for three-dimensional label grids. SPEC.md says what it's for.
