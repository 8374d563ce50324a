# Whose Wake Was That

A detective game for the terminal, on one frozen aerial view of a lake. SPEC.md describes it.
