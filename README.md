# Who Moves First

A slow game for satellite operators, as an HTTP service. SPEC.md has the brief, and NOTES.md the rules.
