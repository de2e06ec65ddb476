# scene

A scene hierarchy for a level editor written in C. SPEC.md says what it's for.
