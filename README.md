# resumable
A durable progress record for huge files that arrive in scattered pieces. SPEC.md describes it.
