# One Tile, Whole Wall

A pattern toy for the terminal, which SPEC.md describes.
