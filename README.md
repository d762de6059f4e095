# Legal but Unusual Messages

A test relay between two implementations of a draft protocol. SPEC.md says what it's for.
