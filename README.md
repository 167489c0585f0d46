# Masking Across the Seams

A TCP server that masks payment card numbers in transcripts that arrive as unordered pieces.
