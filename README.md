# checklists
A sightings index that lists the distinct species seen at a place between two dates. SPEC.md has the
brief, and NOTES.md the rules.
