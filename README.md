# Ring Every Row Once

A correspondence game for church bell ringers, as an HTTP service. SPEC.md describes it.
