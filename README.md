# Mine records

An HTTP service for a mines inspectorate, which keeps its data in Postgres. SPEC.md says what it is for.
