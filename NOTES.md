# Notes

## Open questions about the spec
- **How small is a small grid?** A tile is square, so that it can be turned, with 1 to 8 cells a side. The table has 1 to 4 rows and columns, and repeats forever in every direction.
- **Does one ribbon lie over the other at a crossing?** Here it does. The painter chooses which, and that turns and mirrors with the tile.

## Rules that must always hold
1. Every tile on the wall is my tile, turned or mirrored exactly as the table says.
2. Ribbons join only where their ends meet, and a crossing never joins them.
3. A ribbon is called a loop only if it closes, broken only if it stops, and endless only if it does neither, however little of the wall I can see.
4. A ribbon has one color along its whole length, and that color tells me its kind.
5. A challenge is met when the wall has the loop that it asks for, and only then.
6. A design that I saved comes back as I left it, and I never lose work without being asked.
7. A setter who follows the chart lays the wall that I saved.
