# Wave Arrival Questions

A tsunami drill server. SPEC.md says what it's for.
