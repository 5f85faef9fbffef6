# textfit
A composer that shows where a text message will split into paid parts. SPEC.md describes it.
