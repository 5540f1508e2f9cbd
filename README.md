# Smallest Failing Example

Shrinks a failing Python script. SPEC.md says what it is to do.
