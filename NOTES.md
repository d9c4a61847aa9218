# Notes

## Open questions about the spec
- **How small is a small grid?** A tile is square, so that it can be turned, with 1 to 8 cells a side. The table has 1 to 4 rows and columns, and repeats forever in every direction.
- **Does one ribbon lie over the other at a crossing?** Here it does. The painter chooses which, and that turns and mirrors with the tile.
- **Will anyone write notes in a chart's file?** Here each save writes the chart afresh, and such notes are lost with no question. A save could ask first, if the chart isn't as the program wrote it.
- **Should earlier versions of a design be kept?** Here they aren't. Anyone who opens a design can save over it with no question, and the old one is then gone unless a window still has it.
- **Where should work go if the terminal closes and the folder can't be written?** Here it's lost, since it can only be printed. Keeping it would need a second folder, which the program isn't allowed to use.
- **Should loose ends be marked when the wall is zoomed out?** Here they aren't, so a straight that cuts a broken ribbon looks like a crossing. The glazed views and the marker tell them apart.

## Rules that must always hold
1. Every tile on the wall is my tile, turned or mirrored exactly as the table says.
2. Ribbons join only where their ends meet, and a crossing never joins them.
3. A ribbon is called a loop only if it closes, broken only if it stops, and endless only if it does neither, however little of the wall I can see.
4. A ribbon has one color along its whole length, and that color tells me its kind.
5. A challenge is met when the wall has the loop that it asks for, and only then.
6. A design that I saved comes back as I left it, and I never lose work without being asked.
7. A setter who follows the chart lays the wall that I saved.

## Other rules
- A pose mirrors the tile left to right first, and then turns it clockwise. In the table, `t` and `m` move a tile from the way that it lies now.
- Ribbons are counted for one repeat, which is the block of tiles that the table describes. Copies of a ribbon that differ by whole repeats count once.
- A ribbon's length is the number of cells that it passes through. A cell where it crosses itself counts twice.
- A copy of a loop elsewhere on the wall is another ribbon, so crossing it isn't crossing itself.
- Each kind has a few shades, which ribbons may share. Zoomed out, each kind also has its own line, which works without color.
- A tile grows and shrinks at its right and bottom. A table that grows carries on its pattern.
- A tile that's too large to be glazed in the editor is drawn there in lines, with `┿` and `╂` for its crossings.
- Only the chosen challenge is judged. Ticks for challenges that were met last until the program ends, and aren't saved.
- The chart asks for mirrored tiles only if no turn of the tile looks the same. Otherwise it gives that turn.
- A name can't be empty, begin with a dot, or hold a slash, a backslash or a control character. Spaces around it are dropped.
- A save asks before it replaces anything but the design that this window last opened or saved under that name, and its chart. It doesn't ask if the file already holds the same design.
- A save that's refused leaves the old design and its chart as they were. A crash or a failing disk may leave a design with no chart, and saving again writes it.
- A design whose file is read-only or a link can only be saved under another name.
- If a save under the design's own name fails, or finds something else there, the design counts as unsaved until a save succeeds, even after an undo.
- Quitting or opening asks about unsaved changes. A saved design counts as unsaved too if its file is then found to be gone, unreadable or different. Until then, the wall's title doesn't show that.
- Opening a design ends the undo history.
- After Ctrl-C, a hangup or SIGTERM, a design that counts as unsaved, by the same check, is saved as `unsaved`, or as `unsaved-2` and so on if anything has that name. If that fails, the design's JSON is printed. Another Ctrl-C or signal doesn't stop this.
