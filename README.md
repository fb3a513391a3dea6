# popular

Matches applicants to items so that no other assignment would win a vote. SPEC.md describes it.
