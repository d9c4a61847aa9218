# Reviews

## 2027-01-09, at 0d67018
Three bugs were seen in the built program. None is in the ribbons, the fit or the chart's text.

### Bugs, worst first
**1. Opening a design loses the one on the screen, with no question, if its file changed while the list was open.**
- Input: in an empty folder, window A saves the opening design as `deneme`, presses `5`, saves as `lale` and presses `o`. With that list still open, window B opens `lale`, presses `6` and saves it. A then presses Enter on `deneme`.
- Right answer: A asks "Save first?", as it does when B's save comes before A's `o`. Rule 6 says that work is never lost without asking, and README.md said that a design is only left unasked if it "has just been read back from its file". The list can stay open for any length of time.
- What it did: it opened `deneme`. A's `lale` is in no file, and `u` doesn't bring it back. With one window, removing `lale.json` while the list is open does the same.

**2. A save that's refused still changes or removes a chart that's a link.**
- Input: move `deneme.json` and `deneme.chart.txt` into `designs/orders`, and leave a link to each in `designs`. Open `deneme`, press `5` and save it, which is refused with "access is denied".
- Right answer: nothing changes. NOTES.md says "A save that's refused leaves the old design and its chart as they were."
- What it did: the chart's link became a plain copy. After `tmp/main designs/orders` cleared the tile and saved it, `designs/deneme.json` opened as a blank wall, while the chart beside it still showed 4 loops and 2 bands (rule 7). If the chart's link leads out of the folder instead, as to `../setter/deneme.chart.txt`, the refused save removes the link and leaves no chart in the folder.

**3. Saving or renaming a private design lets everyone read its chart.**
- Input: with a umask of 022, run `chmod 600 designs/karanfil.*`. Then open `karanfil`, paint a cell and save it. Or just rename it.
- Right answer: the chart stays private, as the design's file does, since it shows the whole design and any order.
- What it did: the design's file stayed at 600, and the chart became 644, with no warning.

### For the owner to decide
Each of these was seen. The first four are gaps that README.md or NOTES.md names.
- A save or a rename drops notes that were added to the chart, with no question. Should it ask when the chart isn't as the program wrote it?
- If there's room for the design but not for its chart, the screen says "Not saved", yet the design's file has been replaced and the old chart is gone. Should the message say so?
- If the terminal closes while the folder can't be written, unsaved work is lost. Should the rescue try another place?
- Zoomed out, a straight that cuts a ribbon looks much like a crossing. Only the cut ribbon's color and dashes, and a gap on one side, tell them apart.
- If only the chart is a link, as to a setter's folder, a save puts a plain file in its place and says "Saved". The setter's copy still shows the old design.
- A design that's a link to a file outside the folder is listed, but opening or renaming it says "access is denied". NOTES.md says that a link can be renamed, and makes no such exception. Renaming the design that a link leads to leaves the link broken.
- A design whose file name isn't UTF-8, such as `çini.json` from an old Windows archive, is left out of the list with no word (rule 11).
- At 80 columns, a long name pushes "(not saved)" out of the wall's title, as `Yılmaz ailesi, Kadıköy mutfak duvarı, ikinci deneme` does. Quitting doesn't depend on the title.
- The list isn't in Turkish order: `çini` and `İznik` come after `zambak`.

### What else was tried, and held
- 400 random designs, 300 of them with a real wall, many at the limits or within a joint of a whole tile. Each was renamed in the built program, and kept its design. Its chart matched a separate model in its ribbon counts, plan, order, cuts, gaps, slivers and picture, and fit 80 columns.
- Names that are taken, not allowed, or odd but allowed, such as `lale.json`, `-x`, `{a}` and an emoji. A rename with no room for its chart changed nothing.
- Files that are cut short, empty, doubled, deeply nested or out of range, and a pipe and a folder with a design's name. Each was refused with a reason.
- A folder that's a link, `.`, several levels deep and new, or a file. A hangup in the rename box rescued the work.
- 18,000 random keys, with the terminal resized between 1 by 1 and 200 by 60, gave no panic. On a terminal of 400 by 120, the largest design and wall took about 17 ms a key, and 0.2 s to save.

Not tried: files that the user may not read or write, since the review ran as root, a disk that ignores case, and a power cut.
