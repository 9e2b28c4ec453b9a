# Init Sequence Revision Service

An HTTP service on Postgres that stores each panel model's base init sequence, with patches for each
production batch. SPEC.md describes it, and NOTES.md has its rules.
