# Volunteer shifts

An HTTP service on Postgres that signs volunteers up for a charity's shifts. SPEC.md describes it.
