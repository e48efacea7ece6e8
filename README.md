# The Bell Only Counts

Uncover a drowned village's history by questioning its sunken bell.
