# coalesce

Merges bursts of marketplace listing changes into their net effect. SPEC.md has the brief.
