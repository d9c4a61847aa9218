# Notes

## Open questions about the spec
- **Should a rename leave alone a chart that's a link?** A save is refused then, but a rename removes the link and writes a plain chart under the new name. It asks first only if the chart can't be read or has notes. What the link led to is kept, and goes stale.

## Rules that must always hold
1. Every tile on the wall is my tile, turned or mirrored exactly as the table says.
2. Ribbons join only where their ends meet, and a crossing never joins them.
3. A ribbon is called a loop only if it closes, broken only if it stops, and endless only if it does neither, however little of the wall I can see.
4. A ribbon has one color along its whole length, and that color tells me its kind.
5. A challenge is met when the wall has the loop that it asks for, and only then.
6. A design that I saved comes back as I left it, and I never lose a design, or anything that I wrote in its chart, without being asked.
7. A setter who follows the chart lays the wall that I saved.
8. Pieces, joints and gaps add up to exactly my wall's width and height.
9. The order, less spares, is exactly the tiles that the plan uses.
10. A renamed design opens exactly as it did under its old name.
11. After a rename, the list shows just what's in the folder.
12. A save that's refused, or a question that I decline, leaves every file and link as it was.
13. Every ribbon on the screen can be told from the ground under it, with 16 colors or more.

## Other rules
- A tile is square, with 1 to 8 cells a side. The table has 1 to 4 rows and columns, and repeats forever in every direction.
- At a crossing one ribbon lies over the other. The painter chooses which, and that turns and mirrors with the tile.
- A pose mirrors the tile left to right first, and then turns it clockwise. In the table, `t` and `m` move a tile from the way that it lies now.
- Ribbons are counted for one repeat, which is the block of tiles that the table describes. Copies of a ribbon that differ by whole repeats count once.
- A ribbon's length is the number of cells that it passes through. A cell where it crosses itself counts twice.
- A copy of a loop elsewhere on the wall is another ribbon, so crossing it isn't crossing itself.
- Each kind has a few shades, which ribbons may share. Zoomed out, each kind also has its own line, which works without color.
- With 16 colors, loops are cyan or green, bands are yellow and broken ribbons are red. They're bright, and turn dark in a shadow or when the marker is on another ribbon. So a faded ribbon shows no shadow. Loose ends aren't pale, and the seams and the glow don't show.
- Zoomed out, loose ends aren't marked, so a straight that cuts a broken ribbon looks like a crossing.
- A tile grows and shrinks at its right and bottom. A table that grows carries on its pattern.
- A tile that's too large to be glazed in the editor is drawn there in lines, with `┿` and `╂` for its crossings.
- Only the chosen challenge is judged. Ticks for challenges that were met last until the program ends, and aren't saved.
- The chart asks for mirrored tiles only if no turn of the tile looks the same. Otherwise it gives that turn.
- A name can't be empty, begin with a dot, or hold a slash, a backslash or a control character. Spaces around it are dropped.
- A save asks before it replaces anything but the design that this window last opened or saved under that name, and its chart. It doesn't ask if the file already holds the same design.
- A save or a rename asks, naming the chart, if that can't be read or isn't what the program would write for the design now in its file. If this window's own design file is gone, the chart is compared with the design that was there. A missing chart asks nothing.
- One question covers both another design and a chart's notes. A yes covers only what was asked about, so whatever comes to be at stake while it's open is asked about in turn.
- Declining a question about just a chart goes back to the wall after a save, and to the list after a rename. It doesn't make a saved design count as unsaved.
- No earlier version of a design is kept.
- A save is refused unless there's room for both new files beside the old ones. A crash or a failing disk may leave a design with no chart, and the hidden files `.new-chart` and `.old-chart`. Saving again writes the chart and removes those. A signal doesn't stop a save halfway.
- A save never replaces or removes a symbolic link. If either of a name's files is one, even a broken one, the save is refused before any question, and names that file, or the design's if both are. That doesn't make a saved design count as unsaved.
- A design whose file is read-only, or whose chart's name is a folder's, can only be saved under another name.
- If a save under the design's own name fails, or finds something else in its design's file, the design counts as unsaved until a save succeeds, even after an undo.
- Quitting or opening asks about unsaved changes. A saved design counts as unsaved too if its file is then found to be gone, unreadable or different. Until then, the wall's title doesn't show that.
- That's checked when `o` is pressed, and again at Enter in the list, unless the painter chose to discard on her way there. At that question, `d` opens the selected design, `s` saves and returns to the list with it still selected, and Esc goes back to the wall.
- Opening a design ends the undo history.
- After Ctrl-C, a hangup or SIGTERM, a design that counts as unsaved, by the same check, is saved as `unsaved`, or as `unsaved-2` and so on if anything has that name. If that fails, the design's JSON is printed, so it's lost if the terminal has closed. Another Ctrl-C or signal doesn't stop this.
- The rescue doesn't wait for a terminal that's frozen. The program then waits, with no time limit and whatever signals come, until the terminal takes output or closes. It waits even if there was nothing to rescue.

### Renaming
- A new name follows the rules for saving. It's refused if a design, a chart or anything else has either of its files' names, and what was typed stays. That comes before any question about notes. On a disk that ignores case, that includes a name that differs only in case.
- Entering the present name changes nothing. The list is read from the folder again whenever the box closes, and keeps that design selected.
- The chart is made from the design's file, whatever is on the wall, and even if it had no chart. So a file that can't be opened can't be renamed. One that's read-only or a link can, and stays so.
- Renaming doesn't open a design, save one or count as a step to undo. If this window last opened or saved that design, its title and `s` follow the new name. Other windows keep the old one.
- A rename that's refused changes nothing. After a crash or a failing disk, the design has one of the two names, with its chart, and a spare chart may be left under the other. A spare one under the new name doesn't stop another try.

### A real wall
- The measurements are whole millimeters: a width and a height of 100 to 20000, a tile's side of 50 to 600 and a joint of 0 to 20. Spares are a whole percentage, from 0 to 50. The box starts from the present values, or else from 2000, 1000, 200, 3, 10, both and top.
- The box refuses the first bad value with its field and range, and keeps what was typed. Spaces around a number are dropped.
- Each direction has the fewest tiles that, with joints between them, cover the wall or fall short by at most one joint. The overhang is cut off at the chosen edge, or the shortfall is left there for grout. For "both", each edge gets half, and the right or the bottom gets an odd millimeter.
- A piece that's cut to less than a quarter of the tile's side is a sliver, which the screen and the chart warn of. If one tile is cut at two opposite edges, its size is what's left after both cuts, and a sliver is named at both.
- The wall's top left tile follows the first entry, which is the table's top left until `f` chooses another. If the table loses that entry, the top left takes over, even if the table grows again. Removing the measurements forgets the first entry too.
- Each piece uses up a whole tile. Spares are worked out for A and B separately, and rounded up.
- A cell of which nothing is left on the wall is drawn as plaster, and so is all that's beyond the wall. Joints and gaps take no room on the screen. Kinds, colors, counts and challenges come from the endless pattern.
- The marker stays on the wall: arrows stop at its edge, and riding turns back there. It goes to the middle when the measurements change, even by undo, or a design that has them is opened. When they're removed, it goes back to where it began. Any other change leaves it in the same column and row.
- `e` goes around the corners clockwise, and starts at the top left whenever the marker has been put in the middle. Without measurements, `e` and `f` do nothing, and have no help.
- A measured design's chart has the measurements, the order, each edge's gap or cut, and a plan of every tile, in strips that fit 80 columns. A long name is broken to fit too. Its pictures start from the first entry, and show no tile that the plan lacks. Its picture of a large wall shows only the top left corner.
- The measurements and the first entry are part of the design, for saving, undo and unsaved work. A file in which either is out of range is refused. A design without measurements has an endless wall, and a chart of one repeat.
