# Solar Pool Shortfall Charges

A library, with a small command, that divides a solar pool's earnings and forecast penalties among
its rooftops. SPEC.md has the brief, and NOTES.md the rules.
