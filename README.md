# Temporary files with honest expiry

An HTTP file host that guarantees each upload a lifetime. SPEC.md describes it, and NOTES.md lists
its rules.
