# One Tile, Whole Wall

A pattern toy for the terminal. Paint one tile with bends, straights and crossings, say how its neighbors are turned or mirrored, and watch the wall that it makes. Closed loops are blue or green, endless bands are gold, and broken ribbons are red, with pale ends unless you zoom out.

    stet build
    tmp/main            # keeps designs in ./designs
    tmp/main workshop   # keeps them in ./workshop

It needs a terminal of 80 by 24 or more. A larger one shows more of the wall. With only 16 colors, each kind of ribbon keeps its own hue, and the marker's ribbon is the bright one.

## Keys
Tab moves among the three panels, and the arrows move inside one.

| Panel | Keys |
|-|-|
| Tile | `1` to `8` paint `╭ ╮ ╰ ╯ ─ │ ┿ ╂`, and `0` or Space erases. `t` turns the cell and `m` mirrors it. `+` and `-` resize the tile, and `x` clears it. |
| Table | `t` turns a tile and `m` mirrors it. `+` and `-` change the columns, and `]` and `[` the rows. With measurements, `f` starts the wall from the entry under the cursor, which gets a `*`. `A` is your tile, `B` is its mirror image, and the arrow shows where its top edge goes. |
| Wall | The marker singles out the ribbon under it, and says what it is. Space rides along that ribbon. With measurements, `e` takes the marker to each corner in turn. |
| Any | `w` sets the wall's measurements, `p` tries the next usual table, `z` zooms, `u` undoes, `r` redoes, `c` lists the challenges, `s` saves, `o` opens and `q` quits. |
| The list that `o` opens | Enter opens the selected design, and `n` renames it. |

To begin, press `-` three times, which leaves a tile of one bend and a wall of rings. Then press `p` twice, and the same tile makes endless bands.

Saving as `lale` writes `lale.json`, and `lale.chart.txt` for the tile setter. The chart shows which tiles to paint and how many, how to turn each one, and the finished wall. Print it in a fixed-width font.

To rename a design, select it in the list, press `n`, edit the name and press Enter, or Esc to go back. Both files get the new name, and the chart is headed with it. A name that's already taken is refused.

Saving or renaming writes the chart afresh. If you've added notes to it, or it can't be read, you're asked first: `y` goes ahead and drops them, and `n` or Esc changes nothing. A chart that an earlier version of this program wrote may be asked about needlessly.

If either of a name's files is a link, saving under that name is refused, so use another.

If the program is ended by Ctrl-C, a hangup or SIGTERM, unsaved work is saved as `unsaved`, even while the terminal is frozen. The program itself then waits until output resumes or the terminal closes. If the design can't be saved, it's printed once output resumes, and is lost if the terminal closes instead.

## A real wall
Press `w`, and give the wall's width and height, the tile's side, the joint, a percentage of spares and where to cut. Tab or Up and Down move among the fields, Left and Right choose a cut, Enter applies them and Esc changes nothing. Once there are measurements, the box has a button that removes them.

The screen then shows the tiles across and down, how many of A and B to paint with their spares, and the marker's column and row. It warns of any sliver, which is a piece that's cut to less than a quarter of a tile. The pattern stops at the wall's edges, with bare plaster beyond them. Kinds, colors, counts and challenges are still those of the endless pattern.

The chart gains the measurements, the order, what to cut or leave at each edge, and a plan with every tile's letter and arrow. Its picture of the finished wall shows the top left corner, if the wall is large. The measurements and the first tile are saved with the design, and an earlier version of this program can't open such a file.

## What's proved
The proofs cover what the program works out. Putting that on the screen or in the chart is only tested, and no proof rules out a crash.

For every tile and table, on a wall with no edge:
- Each cell of the wall is the matching cell of your tile, turned or mirrored exactly as the table says, with the same ribbon on top at a crossing.
- A ribbon goes on into the next cell exactly when their ends meet. It goes straight through a crossing, and never forks.
- Working out the wall always finishes, and finds every ribbon that's painted and no other.
- A closed loop comes back to where it began, and a broken ribbon stops in both directions. An endless band does neither, however far it's followed.
- Two places count as the same ribbon exactly when you can follow it from one to the other.
- The counts leave out no ribbon of the repeat, and count none twice or under the wrong kind.
- A length covers the whole ribbon. For a band, it's the shortest stretch that leads to the same place in another repeat, and the band is said to run in that direction.
- A ribbon gets one color along its whole length, in a shade that only its kind has. The tints for loose ends, shadows and faded ribbons are only tested, as are terminals with 16 or 256 colors.
- Unless you zoom out, the upper ribbon of a crossing is unbroken by the lower one.
- A challenge is met exactly when the wall has the loop that it asks for. For Chain mail, every ribbon has to be such a loop, and there has to be one. That the words of each goal match the rule that judges it is only tested.
- If the chart gives a turn in place of a mirror image, the tile looks the same. That it always does so when a turn would do is only tested.

Which sides each symbol touches, and which ribbon a crossing's symbol has on top, are only tested.

For every real wall, across and down:
- The tiles are the fewest that cover it, or fall short by at most one joint.
- Pieces, joints and gaps add up to exactly its length. No tile is cut to nothing, and what's cut off and what's left make a whole tile.
- Cuts and gaps are only at the chosen edges. For "both" they're shared evenly, and the right or the bottom gets an odd millimeter.
- Each tile of the plan looks as the table says, when that's repeated from the first tile.
- The order, less spares, is exactly the tiles of each kind that the plan uses, with one for every place on the wall. The spares are the fewest that make up the percentage.
- A cell counts as on the wall exactly when some of it is left after cutting, and the marker stays on those cells. Lining them up with the first tile is only tested.

Using the width across and the height down, adding the spares to the number shown, and spotting a sliver are only tested.

For saving, opening and renaming:
- A design's saved text holds the whole design. Writing it to a file and opening that are only tested.
- A save changes a file only after checking that neither file is a link, that it may replace the design there, and that the chart has no notes or may lose them. That the checks give the right answers, and that only your `y` lets notes go, are only tested.
- If a save reports a failure, the program doesn't quit, the design on the screen stays, and unsaved changes still count as unsaved. The files may have changed even so.
- With unsaved changes, `q`, `o` and Enter in the list only bring up the question. Telling whether there are any is only tested.
- Once a design has been saved or opened, those keys skip the question only if its file holds what's on the screen when you press them.
- The exception to both is Enter after you've chosen to discard on your way to the list. That an earlier discard doesn't count is only tested.
- A rename only writes to names that are free, and removes nothing but a chart, after the same check for notes. That it picks the right file to remove is only tested.
- A rename doesn't change the wall, the undo history or whether your changes count as saved. Renaming another design doesn't change the name in the wall's title.

## What's only tested
- The drawn wall is read back at each zoom, for each cell's place, line and color, and for which ribbon is on top. Each of the nine cells has to look different in the editor. The legend, the cursors and the words that describe a ribbon have examples.
- With 16, 256 or all colors, and any panel in focus, every ribbon has to differ from the ground under it, on the wall and in the editor. With 16, it also has to have its kind's hue.
- A simulated setter reads the chart's text and lays the wall from it. That has to match both the design and the chart's picture of the finished wall.
- For a real wall, the setter also joins the plan's strips and makes the cuts. He has to fill the wall exactly with the design's tiles, have only the spares left, and agree with the chart's pictures. The largest wall's chart has to print in 80 columns.
- The plaster is read back at each zoom. The box of measurements, the first tile, the warnings, and the marker's middle, corners, column and row have examples.
- Saving is tried with crashes, a failing disk and two windows at once. The design is always the old one or the new one, and never has another design's chart. After a failed save, it only counts as saved if it's the one in the file. A save that meets one failure before it replaces the design leaves the old chart.
- A save that's refused leaves the very same files and links. That's tried with links, folders, files that are read-only or can't be read, and a full disk.
- A chart's notes and another window's design are only lost by a `y` to a question that named them, whether they came before it or while it was open. Declining changes no file.
- A renamed design opens as it did, with the chart that a save would write, and the list then shows what's in the folder. Renaming is tried with names that are taken, crashes, a failing disk and two windows at once. The design always has just one of the two names, with its chart, though a crash or a failing disk may leave a spare chart under the other.
- Each challenge has a solution that's accepted, and near misses that aren't. Choosing one and ticking it are tested too.
- The keys, undo, opening a design, the answers to the questions about unsaved work, and the rescue after an interruption. The rescue is tried with a second signal, a busy folder, a frozen terminal and other files in its way. Quitting and opening are tried with the design's file lost before each key.

The ribbons are also compared with a separate flood fill of the wall, in case the claims misread the spec.

## What's checked as it runs
A file's sizes and contents are checked each time that it's opened, and a name or a measurement each time that it's typed.
