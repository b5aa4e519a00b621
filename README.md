# adjoint

A numeric bytecode machine that records a compact tape as it runs, and then sweeps it backward to find how every measurement affects every result. SPEC.md describes it.
