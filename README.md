# One Tile, Whole Wall

A pattern toy for the terminal. Paint one tile with bends, straights and crossings, say how its neighbors are turned or mirrored, and watch the wall that it makes. Closed loops are blue or green, endless bands are gold, and broken ribbons are red, with pale ends unless you zoom out.

    stet build
    tmp/main            # keeps designs in ./designs
    tmp/main workshop   # keeps them in ./workshop

It needs a terminal of 80 by 24 or more. A larger one shows more of the wall.

## Keys
Tab moves among the three panels, and the arrows move inside one.

| Panel | Keys |
|-|-|
| Tile | `1` to `8` paint `╭ ╮ ╰ ╯ ─ │ ┿ ╂`, and `0` or Space erases. `t` turns the cell and `m` mirrors it. `+` and `-` resize the tile, and `x` clears it. |
| Table | `t` turns a tile and `m` mirrors it. `+` and `-` change the columns, and `]` and `[` the rows. `A` is your tile, `B` is its mirror image, and the arrow shows where its top edge goes. |
| Wall | The marker singles out the ribbon under it, and says what it is. Space rides along that ribbon. |
| Any | `p` tries the next usual table, `z` zooms, `u` undoes, `r` redoes, `c` lists the challenges, `s` saves, `o` opens and `q` quits. |

To begin, press `-` three times, which leaves a tile of one bend and a wall of rings. Then press `p` twice, and the same tile makes endless bands.

Saving as `lale` writes `lale.json`, and `lale.chart.txt` for the tile setter. The chart shows which tiles to paint and how many, how to turn each one, and the finished wall. Print it in a fixed-width font.

**Saving rewrites the chart.** Any notes that you've added to that file are lost with no question, so keep them somewhere else.

## What's proved
For every tile and table, on a wall with no edge:
- Each cell of the wall is the matching cell of your tile, turned or mirrored exactly as the table says, with the same ribbon on top at a crossing.
- A ribbon goes on into the next cell exactly when their ends meet. It goes straight through a crossing, and never forks.
- Working out the wall always finishes, and finds a ribbon at just the sides that a cell touches. One that's called closed comes back to that place, one that's called broken stops in both directions, and one that's called endless never does either, however far it's followed.
- Two places are taken for the same ribbon exactly when one can be reached from the other.
- The counts leave out no ribbon of the repeat, and count none twice or under the wrong kind. A length covers the whole ribbon, or one lap of a band.
- A band's step is the shortest stretch that takes it to the same place in another repeat, and its heading is the direction of that step.
- The color that's chosen for a ribbon is the same along its whole length, and is a shade that only its kind has. Its tints, for loose ends, shadows and faded ribbons, are only tested. So is how it looks on a terminal with 16 or 256 colors.
- In glaze, the pixels of a crossing's upper ribbon have that ribbon's color, from just inside one edge of the cell to just inside the other.
- A challenge is met exactly when the wall has the loop that it asks for, or for Chain mail, when it has only such loops and at least one. The goals are stated a second time for this, in `is_asked_for`, and nothing proves that their English says the same.
- The JSON that's made for a design decodes to the same design. Writing it to a file and opening that are only tested.
- A save writes or removes a file only after the check on what it may replace has passed. That check is only tested.
- Asking to quit or to open, while changes count as unsaved, only brings up the question. Once a design has been saved or opened, you only leave without that question if what's on the screen has just been read back from its file.
- A save that fails doesn't quit, change the design or make it count as saved.
- If the chart gives a turn in place of a mirror image, the tile looks the same.

The proofs stop at the values that the screen and the chart are made from. They're about calls that return, so they don't rule out a panic. Which sides each symbol touches, and which ribbon a crossing's symbol has on top, are only tested.

## What's only tested
- The drawn wall is read back at each zoom, for each cell's place, line and color, and for which ribbon is on top. Each of the nine cells has to look different in the editor. The legend, the cursors and the words that describe a ribbon have examples.
- A simulated setter reads the chart's text and lays the wall from it. That has to match both the design and the chart's picture of the finished wall.
- Saving is tried with crashes, a failing disk and two windows at once. The design is always the old one or the new one, and never has another design's chart. After a failed save, it only counts as saved if it's the one in the file. A save that's refused, or meets one failure before it replaces the design, leaves the old chart.
- Each challenge has a solution that's accepted, and near misses that aren't. Choosing one and ticking it are tested too.
- The keys, undo, opening a design, the answers to the questions about unsaved work, and the rescue after an interruption. The rescue is tried with a second signal, a busy folder and other files in its way.

The ribbons are also compared with a separate flood fill of the wall, in case the claims misread the spec.

## What's checked as it runs
A file's sizes and contents are checked each time that it's opened, and a name each time that it's typed.
