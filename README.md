# Whose download finishes when

A family download board for the terminal. SPEC.md says what it's for.
