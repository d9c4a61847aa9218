# Reviews

## 2027-01-09, at 0d67018
Three bugs were seen in the built program. None is in the ribbons, the fit or the chart's text.

### Bugs, worst first
**1. Opening a design loses the one on the screen, with no question, if its file changed while the list was open.**
- Input: in an empty folder, window A saves the opening design as `deneme`, presses `5`, saves as `lale` and presses `o`. With that list still open, window B opens `lale`, presses `6` and saves it. A then presses Enter on `deneme`.
- Right answer: A asks "Save first?", as it does when B's save comes before A's `o`. Rule 6 says that work is never lost without asking, and README.md said that a design is only left unasked if it "has just been read back from its file". The list can stay open for any length of time.
- What it did: it opened `deneme`. A's `lale` is in no file, and `u` doesn't bring it back. With one window, removing `lale.json` while the list is open does the same.

**2. A save that's refused still changes or removes a chart that's a link.**
- Input: move `deneme.json` and `deneme.chart.txt` into `designs/orders`, and leave a link to each in `designs`. Open `deneme`, press `5` and save it, which is refused with "access is denied".
- Right answer: nothing changes. NOTES.md says "A save that's refused leaves the old design and its chart as they were."
- What it did: the chart's link became a plain copy. After `tmp/main designs/orders` cleared the tile and saved it, `designs/deneme.json` opened as a blank wall, while the chart beside it still showed 4 loops and 2 bands (rule 7). If the chart's link leads out of the folder instead, as to `../setter/deneme.chart.txt`, the refused save removes the link and leaves no chart in the folder.

**3. Saving or renaming a private design lets everyone read its chart.**
- Input: with a umask of 022, run `chmod 600 designs/karanfil.*`. Then open `karanfil`, paint a cell and save it. Or just rename it.
- Right answer: the chart stays private, as the design's file does, since it shows the whole design and any order.
- What it did: the design's file stayed at 600, and the chart became 644, with no warning.

### For the owner to decide
Each of these was seen. The first four are gaps that README.md or NOTES.md names.
- A save or a rename drops notes that were added to the chart, with no question. Should it ask when the chart isn't as the program wrote it?
- If there's room for the design but not for its chart, the screen says "Not saved", yet the design's file has been replaced and the old chart is gone. Should the message say so?
- If the terminal closes while the folder can't be written, unsaved work is lost. Should the rescue try another place?
- Zoomed out, a straight that cuts a ribbon looks much like a crossing. Only the cut ribbon's color and dashes, and a gap on one side, tell them apart.
- If only the chart is a link, as to a setter's folder, a save puts a plain file in its place and says "Saved". The setter's copy still shows the old design.
- A design that's a link to a file outside the folder is listed, but opening or renaming it says "access is denied". NOTES.md says that a link can be renamed, and makes no such exception. Renaming the design that a link leads to leaves the link broken.
- A design whose file name isn't UTF-8, such as `çini.json` from an old Windows archive, is left out of the list with no word (rule 11).
- At 80 columns, a long name pushes "(not saved)" out of the wall's title, as `Yılmaz ailesi, Kadıköy mutfak duvarı, ikinci deneme` does. Quitting doesn't depend on the title.
- The list isn't in Turkish order: `çini` and `İznik` come after `zambak`.

### What else was tried, and held
- 400 random designs, 300 of them with a real wall, many at the limits or within a joint of a whole tile. Each was renamed in the built program, and kept its design. Its chart matched a separate model in its ribbon counts, plan, order, cuts, gaps, slivers and picture, and fit 80 columns.
- Names that are taken, not allowed, or odd but allowed, such as `lale.json`, `-x`, `{a}` and an emoji. A rename with no room for its chart changed nothing.
- Files that are cut short, empty, doubled, deeply nested or out of range, and a pipe and a folder with a design's name. Each was refused with a reason.
- A folder that's a link, `.`, several levels deep and new, or a file. A hangup in the rename box rescued the work.
- 18,000 random keys, with the terminal resized between 1 by 1 and 200 by 60, gave no panic. On a terminal of 400 by 120, the largest design and wall took about 17 ms a key, and 0.2 s to save.

Not tried: files that the user may not read or write, since the review ran as root, a disk that ignores case, and a power cut.

## 2027-01-09, a second review, at 631be67
The code hasn't changed since the review above, so its three bugs stand. This one looked at the terminal, signals and long runs of keys, and saw three more in the built program.

### Bugs, worst first
**4. SIGTERM or a hangup loses unsaved work if the terminal isn't taking output.**
- Input: press `5`, and leave it unsaved. Stop the terminal's output, as a frozen terminal or a stalled connection does, with `python3 -c 'import os, termios; termios.tcflow(os.open("TTY", os.O_RDWR), termios.TCOOFF)'`, where TTY is what `tty` prints in that window. Send the program SIGTERM, wait 7 seconds, and let the output go with `TCOON`. A terminal that just stops reading does the same, for SIGHUP too, if one `p` has been pressed since at 80 by 24.
- Right answer: the design is saved as `unsaved`, as NOTES.md says of both signals (rule 6). The folder could be written, and a frozen window is just when someone would kill the program.
- What it did: it ended with "stopped: the grace period after a signal ran out". No file was written, and no JSON was printed. If the terminal came back within 4 seconds, or was closed with no signal before, the work was rescued.

**5. With 16 colors, whole ribbons vanish while the wall's panel has the focus.**
- Input: run `env -u COLORTERM TERM=xterm tmp/main`, and press Tab twice. `TERM=linux` and `TERM=screen` do the same.
- Right answer: the ribbons that aren't under the marker are faded but still seen, as they are with 256 colors. Every tile on the wall should show the painted tile (rule 1), and README.md counts 16 colors among what's tested.
- What it did: it drew the opening design's large loops in the ground's own blue, both glazed and zoomed out. Zoomed out at 80 by 24, that's 302 of the 732 characters that show ribbon. The endless bands look cut wherever one of those loops passes over them.

**6. Closing the terminal during a save removes the design's chart.**
- Input: save as `lale`, press `5`, `s` and Enter, and close the terminal or send SIGTERM while it's saving. That takes a script here, since the gap is 1 to 8 ms after Enter. It happened in 46 of 80 tries that were spread over the first 8 ms.
- Right answer: `lale` has its chart, whether it's the old design or the new. NOTES.md only lets a crash or a failing disk take it. Here the disk was sound, and the program lived to rescue the work.
- What it did: it left `lale.json` with no `lale.chart.txt`, and wrote `unsaved.json` and its chart. In 26 of those tries `lale.json` was still the old design. No design was lost. Closing it during a rename likewise left the old name's chart behind, in 12 of 80 tries.

### For the owner to decide
Each of these was seen.
- With 16 colors, the tiles' seams and the glow on a cell's copies don't show, and loose ends aren't pale. With the table's panel in focus, a gold band's shadow at a crossing can be a broken ribbon's red.
- Pressing `+` twice on the table `A↑ B↑` gives `A↑ B↑ A↑ A↑`. NOTES.md says that a table "carries on its pattern". Should that be `A↑ B↑ A↑ B↑`?
- In the box of measurements, Up from Width lands on the button that removes them. Enter then removes them and drops what was typed, while the box still says "Enter applies". `u` brings back the old ones.
- At 80 columns, the list shows about 45 characters of a name, so two that differ only after that look the same. So do two that spell `ü` as one character and as `u` with an accent, and both can be saved.

### What else was tried, and held
- 10,000 random steps in two windows on one folder, against a separate model: painting, the table, measurements, undo, riding, corners, saving, replacing, opening and renaming. After each step the title, the order, the marker, its ribbon's kind and length, the zoomed-out wall and the saved designs all matched.
- Ctrl-Z with unsaved work, and then `fg`, `bg`, `kill`, `exit` or closing the terminal. The work was kept each time.
- A folder that's removed, moved or made afresh while the program runs, and folder names that are empty, `-`, or hold a space.
- A list of 43 designs with renames that scroll it, pasted text in and out of a box, and numbers such as `2.000`, `1e3` and `+200`.
- With 16, 256 or all colors, no two kinds shared a ribbon's shade.

Still not tried: files that the user may not read or write, a disk that ignores case, and a power cut.
