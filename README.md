# calendar_queue

A self-resizing bucket queue for simulation events, as SPEC.md describes. NOTES.md has its rules.
