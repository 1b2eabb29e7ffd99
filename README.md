# Blocked Sessions Timeline

A terminal viewer for a database's lock log. SPEC.md says what it's for.
