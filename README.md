# Numbered Letter Runs

An HTTP service that merges a template with recipients' rows into paginated plain-text letters,
picks a few proofs that show every wording, and numbers the letters once a supervisor approves.
