# pairs
Lists the pairs of items that are worth comparing. SPEC.md says what it's for.
