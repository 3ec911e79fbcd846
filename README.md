# Greylisting Front Door

An SMTP gate that delays strangers briefly. SPEC.md says what it's for, and NOTES.md has its rules.
