# promises

A Stet package that works out the earliest honest delivery time for every product at every branch
of a pharmacy chain. SPEC.md has the brief, and NOTES.md the rules.
