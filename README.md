# tracesample

Decides which request traces to keep within a storage budget. SPEC.md says what it's for.
