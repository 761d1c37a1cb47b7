# Sharing Out the Handbells

Divides a tune's bells among ringers with two hands each. SPEC.md has the brief.
