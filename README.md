# One Tile, Whole Wall

This is a pattern toy for the terminal, for a tile painter who wants to see what one tile becomes when it's repeated. You paint the tile with bends, straights and crossings, and a table says how its neighbors are turned or mirrored. The program draws the wall and follows each ribbon across it. Closed loops are blue or green, endless bands are gold, and broken ribbons are red. When you save a design, it also writes a chart for the tile setter.

## From a tile to a chart
Build the program and start it, in a terminal of 80 by 24 or more.

    stet build
    tmp/main

1. Press `x` to clear the tile, and `-` twice to make it 2 by 2.
2. Press `4`, Right, `3`, Down, `1`, Left and `2`. That paints a bend in each corner, and the bends of neighboring tiles join into rings.
3. Press `w` to measure the wall. Press Ctrl-U to empty the width, type `1850` and press Enter. The screen says "10 across and 5 down. Paint 55 A and 0 B."
4. Press `s`, type `lale` and press Enter. Then press `q` to quit.

The design is now in `designs/lale.json`, and its chart is in `designs/lale.chart.txt`, which begins like this:

    Setter's chart: lale

    1. THE WALL, 10 across and 5 down
    The wall is 1850 mm wide and 1000 mm high.
    A tile's side is 200 mm, and a joint is 3 mm.
    Any cuts or gaps are at both left and right, and at the top.
    Paint 55 A and 0 B, with 10% spares.

It goes on to show the tiles to paint, what to cut or leave at each edge, how to turn every tile, and the finished wall. Print it in a fixed-width font. If you give no measurements, the wall is endless, and the chart shows one repeat to lay again and again.

To keep your designs in another folder, name it, as in `tmp/main workshop`. If the program is ended by Ctrl-C, a hangup or SIGTERM, it rescues any unsaved work under the name `unsaved`. NOTES.md has the finer rules and the known limits.

## Keys
Tab and Shift-Tab move among the three panels, and the arrows move inside one.

| Panel | Keys |
|-|-|
| Tile | `1` to `8` paint `╭ ╮ ╰ ╯ ─ │ ┿ ╂`, and `0`, Space, Backspace or Delete erases. `t` turns the cell and `m` mirrors it. `+` and `-` resize the tile, and `x` clears it. |
| Table | `t` turns a tile and `m` mirrors it. `+` and `-` change the columns, and `]` and `[` the rows. With measurements, `f` starts the wall from the entry under the cursor, which gets a `*`. `A` is your tile, `B` is its mirror image, and the arrow shows where its top edge goes. |
| Wall | The marker singles out the ribbon under it, and says what it is. Space rides along that ribbon. With measurements, `e` takes the marker to each corner in turn, and the screen gives its column and row. |
| Any | `w` sets the wall's measurements, `p` tries the next usual table, `z` zooms, `u` undoes, `r` redoes, `c` lists the challenges, `s` saves, `o` opens and `q` quits. Ctrl-Z suspends the program. |
| The box that `w` opens | Tab, Up and Down move among the fields, and Left and Right choose where to cut. Enter applies the measurements, unless you're on the button that removes them. Esc changes nothing. |
| The list that `o` opens | Enter opens the selected design. `n` renames it and its chart, which is written afresh. |

## What's proved
The proofs cover what the program works out, for every design and every measured wall. None of them rules out a crash.

- **The wall.** Every tile is yours, turned or mirrored as the table says. Ribbons join exactly where their ends meet, and a crossing never joins them.
- **The ribbons.** Each is found, counted once and measured in full. A loop closes, a broken ribbon stops, and a band does neither. Each gets one color, which only its kind has.
- **The challenges.** One is met exactly when the wall has the loops that its rule asks for.
- **The fit.** Pieces, joints and gaps add up to the wall's width and height, with the fewest tiles and with cuts only at the chosen edges. The marker stays on the wall.
- **The order.** Each tile of the plan looks as the table says. The order is exactly those tiles, and the fewest spares that make up the percentage.
- **Saving.** A design's saved text holds all of it. A save changes files only after its checks for links, another design and a chart's notes. If it reports a failure, the program stays open and your changes count as unsaved, though the files may have changed.
- **Renaming.** It writes only to free names, removes nothing but a chart, after the check for notes, and leaves your work on the screen alone.
- **Leaving.** Quitting or opening asks first if there are unsaved changes, or if the design's file no longer holds it. Only Enter in the list is let off, after you've chosen to discard.

## What's only tested
- **All that you see and type.** That includes the keys, undo, the symbols, the challenges' wording, lining the wall up with its first tile, tints and shadows, and how colors come out on a terminal. The drawn wall is read back at each zoom, and the ribbons are compared with a separate flood fill.
- **The chart.** A simulated setter lays the wall from its text. That also covers slivers, adding in the spares, and using the width across and the height down. That a turn always replaces a mirror image when it can is tested too.
- **The files.** That covers writing and opening them, and picking the chart to remove. Saves and renames are tried with crashes, a failing disk and two windows at once, and the rescue with a frozen terminal.
- **The checks and the questions.** It's only tested that the checks above give the right answers, that unsaved changes are noticed, that only your `y` lets a design or notes go, and that an earlier discard doesn't count.

A file's contents are checked each time that it's opened, and a name or a measurement each time that it's entered.
