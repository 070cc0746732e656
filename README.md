# Patterns in Memory Errors

A collector of corrected memory errors. SPEC.md says what it's for, and NOTES.md has its rules.
