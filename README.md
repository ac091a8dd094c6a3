# move-tenant

Simulates moving one customer's linked tables to another database while they're being edited. SPEC.md has the brief, and NOTES.md the rules.
