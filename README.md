# Fossil diversity by bed

An HTTP service on Postgres that compares the fossil communities of a quarry's beds at equal sample
sizes. SPEC.md is the brief, and NOTES.md has the rules.
