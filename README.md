# coscan
Lets concurrent searches share the chunks of a huge catalog, so that slow storage is read far fewer times. SPEC.md describes it, and NOTES.md has its rules.
