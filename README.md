# guardrows
An allocator that keeps different tenants' data apart by empty memory rows. SPEC.md describes it, and NOTES.md lists its rules.
