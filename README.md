# One Tile, Whole Wall

A pattern toy for the terminal. Paint one tile with bends, straights and crossings, say how its neighbors are turned or mirrored, and watch the wall that it makes. Closed loops are blue or green, endless bands are gold, and broken ribbons are red with pale ends.

    stet build
    tmp/main            # keeps designs in ./designs
    tmp/main workshop   # keeps them in ./workshop

It needs a terminal of 80 by 24 or more. A larger one shows more of the wall.

## Keys
Tab moves among the three panels, and the arrows move inside one.

| Panel | Keys |
|-|-|
| Tile | `1` to `8` paint `╭ ╮ ╰ ╯ ─ │ ┿ ╂`, and `0` or Space erases. `t` turns the cell and `m` mirrors it. `+` and `-` resize the tile, and `x` clears it. |
| Table | `t` turns a tile and `m` mirrors it. `+` and `-` change the columns, and `]` and `[` the rows. `A` is your tile, `B` is its mirror image, and the arrow shows where its top edge goes. |
| Wall | The marker singles out the ribbon under it, and says what it is. Space rides along that ribbon. |
| Any | `p` tries the next usual table, `z` zooms, `u` undoes, `r` redoes, `c` lists the challenges, `s` saves, `o` opens and `q` quits. |

To begin, press `-` three times, which leaves a tile of one bend and a wall of rings. Then press `p` twice, and the same tile makes endless bands.

Saving as `lale` writes `lale.json`, and `lale.chart.txt` for the tile setter. The chart shows which tiles to paint and how many, how to turn each one, and the finished wall. Print it in a fixed-width font.

## What's proved
For every tile and table:
- Each cell of the wall is the matching cell of your tile, turned or mirrored exactly as the table says, with the same ribbon on top at a crossing.
- A ribbon goes on into the next cell exactly when their ends meet. It goes straight through a crossing, and never forks.
- Following a ribbon always finishes. One that's called closed comes back to its start, one that's called broken stops, and one that's called endless never does either, however far it's followed on a wall with no edge.
- The JSON that's made for a design decodes to the same design.

## What's only tested
- Gathering all of the wall's ribbons, and telling which one is at each place, are compared with a separate flood fill of the wall. The colors and the drawing are tested too.
- Each challenge has a solution that's accepted, and near misses that aren't.
- A simulated setter reads the chart's text and lays the wall from it.
- Saving is tried with crashes, a failing disk and two windows at once. The design is always the old one or the new one, and never has another design's chart.
- The keys, undo, the questions about unsaved work and the rescue after an interruption.

A file's sizes and contents are checked each time that it's opened.
