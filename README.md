# Cover the Empty Station

An HTTP service, on Postgres, that fills an assembly line vacancy through a chain of qualified
workers. SPEC.md has the brief, and NOTES.md has the rules.
