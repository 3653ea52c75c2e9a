# cashout

A Stet package that values a savings guarantee by stepping backward over a grid of fund values, and marks where cashing out beats staying. SPEC.md is the brief, and NOTES.md has the rules.
