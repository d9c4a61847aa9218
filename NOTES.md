# Notes

## Rules that must always hold
1. Every tile on the wall is my tile, turned or mirrored exactly as the table says.
2. Ribbons join only where their ends meet, and a crossing never joins them.
3. A ribbon is called a loop only if it closes, broken only if it stops, and endless only if it does neither, however little of the wall I can see.
4. A ribbon has one color along its whole length, and that color tells me its kind. It can be told from the ground under it, with 16 colors or more.
5. A challenge is met when the wall has the loop that it asks for, and only then.
6. A design that I saved comes back as I left it, even after a rename. I never lose a design, or anything that I wrote in its chart, without being asked.
7. A setter who follows the chart lays the wall that I saved.
8. Pieces, joints and gaps add up to exactly my wall's width and height.
9. The order, less spares, is exactly the tiles that the plan uses.
10. After a rename, the list shows just the designs in the folder, apart from any whose name isn't UTF-8.
11. A save or a rename that's refused, or a question that I decline, leaves every file and link as it was.

## Other rules

### The tile and the table
- A tile is square, with 1 to 8 cells a side, and grows and shrinks at its right and bottom. One that's too large to be glazed in the editor is drawn there in lines, with `┿` and `╂` for its crossings.
- The table has 1 to 4 rows and columns. As it grows, it repeats itself as it is at each step, so `A↑ B↑` grown twice is `A↑ B↑ A↑ A↑`.
- At a crossing one ribbon lies over the other. The painter chooses which, and that turns and mirrors with the tile.
- A pose mirrors the tile left to right first, and then turns it clockwise. In the table, `t` and `m` move a tile from the way that it lies now.
- The chart asks for mirrored tiles only if no turn of the tile looks the same. Otherwise it gives that turn.

### Ribbons and challenges
- Ribbons are counted for one repeat, which is the block of tiles that the table describes. Copies of a ribbon that differ by whole repeats count once.
- A ribbon's length is the number of cells that it passes through, and a cell where it crosses itself counts twice. A copy of a loop elsewhere on the wall is another ribbon, so crossing it isn't crossing itself.
- Each kind has a few shades, which ribbons may share. Loose ends are pale.
- Zoomed out, each kind has its own line, which works without color. Loose ends aren't marked there, so a straight that cuts a broken ribbon looks like a crossing.
- With 16 colors, loops are cyan or green, bands are yellow and broken ribbons are red. They're bright, and turn dark in a shadow or when the marker is on another ribbon, so a faded ribbon shows no shadow. Loose ends aren't pale, and the seams and the glow don't show.
- Only the chosen challenge is judged. Ticks for challenges that were met last until the program ends, and aren't saved.

### Names and the list
- A name can't be empty, begin with a dot, or hold a slash, a backslash or a control character. Spaces around it are dropped.
- The list is in byte order. Long names are cut there and in the title, where they can hide "(not saved)".
- A design whose name isn't UTF-8 isn't listed. One that's a link out of the folder is listed, but can't be opened or renamed.

### Saving
- A save asks before it replaces anything but the same design, or the one that this window last opened or saved under that name. No earlier version is kept.
- A save or a rename asks about a chart that can't be read, or isn't what the program would write for the design now in its file, even if an earlier version of the program wrote it. If this window's own design file is gone, the chart is compared with the design that was there. A missing chart asks nothing.
- One question covers both another design and a chart's notes, and a yes covers only what was asked, so whatever comes to be at stake meanwhile is asked about in turn. `n` goes back to the name if the question was about another design, and otherwise to the wall, or to the list after a rename, as Esc always does.
- A save is refused, before any question, if either file is a symbolic link, even a broken one. It names that file, or the design's if both are. It's also refused if the design's file is read-only, if the chart's name is a folder's, or if there's no room for both new files beside the old ones.
- A save or a rename gives the chart a new file's permissions, so a private one becomes readable.
- A signal doesn't stop a save halfway. A crash or a failing disk may leave a design with no chart, and the hidden files `.new-chart` and `.old-chart`. Saving again writes the chart and removes those.

### Renaming
- A new name is refused if anything has either of its files' names, even in another case on a disk that ignores case. That comes before any question about notes, and what was typed stays.
- Entering the present name changes nothing. The list is read from the folder again whenever the box closes, and keeps that design selected.
- The chart is made from the design's file, whatever is on the wall, and even if it had no chart. So a file that can't be opened can't be renamed. One that's read-only, or a link within the folder, can, and stays so.
- If the old chart is a link, the link is removed and the new chart is a plain file. What the link led to is kept, and goes stale.
- Renaming doesn't open a design, save one or count as a step to undo. If this window last opened or saved that design, its title and `s` follow the new name. Other windows keep the old one.
- After a crash, a failing disk or a signal, the design has one of the two names, with its chart, and a spare chart may be left under the other. A spare one under the new name doesn't stop another try.

### Unsaved work
- A saved design counts as unsaved, even after an undo, once its file is found to be gone, unreadable or different, or a save under its name fails. That lasts until a save succeeds. A refusal over a link, or a question about just a chart, doesn't count.
- The file is checked at `q`, at `o` and before a rescue, and the title doesn't show a loss until then. It's checked again at Enter in the list, unless the painter chose to discard on her way there. At that question, `d` opens the selected design, `s` saves and returns to the list with it still selected, and Esc goes back to the wall.
- Opening a design ends the undo history.
- A rescue saves as `unsaved-2` and so on if anything has the name `unsaved`. If that fails, the design's JSON is printed once the terminal takes output, so it's lost if the terminal closes instead. Another Ctrl-C or signal doesn't stop this.
- The rescue doesn't wait for a terminal that's frozen. The program then waits, with no time limit and whatever signals come, until the terminal takes output or closes. It waits even if there was nothing to rescue.

### A real wall
- The measurements are whole millimeters: a width and a height of 100 to 20000, a tile's side of 50 to 600 and a joint of 0 to 20. Spares are a whole percentage, from 0 to 50. The box starts from the present values, or else from 2000, 1000, 200, 3, 10, both and top.
- The box refuses the first bad value with its field and range, and keeps what was typed. Spaces around a number are dropped. Enter on the button that removes the measurements drops what was typed.
- Each direction has the fewest tiles that, with joints between them, cover the wall or fall short by at most one joint. The overhang is cut off at the chosen edge, or the shortfall is left there for grout. For "both", each edge gets half, and the right or the bottom gets an odd millimeter.
- A piece that's cut to less than a quarter of the tile's side is a sliver, which the screen and the chart warn of. If one tile is cut at two opposite edges, its size is what's left after both cuts, and a sliver is named at both.
- The wall's top left tile follows the first entry, which is the table's top left until `f` chooses another. If the table loses that entry, the top left takes over, even if the table grows again. Removing the measurements forgets the first entry too.
- Each piece uses up a whole tile. Spares are worked out for A and B separately, and rounded up.
- A cell of which nothing is left on the wall is drawn as plaster, and so is all that's beyond the wall. Joints and gaps take no room on the screen. Kinds, colors, counts and challenges come from the endless pattern.
- The marker stays on the wall: arrows stop at its edge, and riding turns back there. It goes to the middle when the measurements change, even by undo, or a design that has them is opened. When they're removed, it goes back to where it began. Any other change leaves it in the same column and row.
- `e` goes around the corners clockwise, and starts at the top left whenever the marker has been put in the middle. Without measurements, `e` and `f` do nothing, and have no help.
- A measured design's chart fits 80 columns, with its plan in strips and a long name broken. Its pictures start from the first entry, and show no tile that the plan lacks. Its picture of a large wall shows only the top left corner.
- The measurements and the first entry are part of the design, for saving, undo and unsaved work. A file in which either is out of range is refused, and a version of this program from before measurements can't open a file that has them.
