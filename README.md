# Prebought Heating Oil

A fuel buying club's HTTP service, on Postgres. SPEC.md describes it, and NOTES.md lists its rules.
