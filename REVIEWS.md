# Reviews

## 2027-01-09, at 3b9fafd
Two bugs, both small. Neither makes a verdict disagree with its results, or shows the log to an outsider.

### Bugs
1. **A slow preview replaces a newer one, with no warning.**
   - Input: Hull is 8000 ± 10 t. A developer chooses old.csv (`Hull,8001`), whose preview takes 3 seconds. Before it comes, they choose new.csv (`Hull,8025`). In a scene, that's `tab.set_network(:late_reply(3s), only: "try_out")` for the first, and `:ok` for the second.
   - Right: the preview stays that of new.csv, since it's what they chose last, and what they've been reading.
   - Seen: it shows 8025, "Outside tolerance", and then turns by itself into old.csv's 8001. The file's name changes too, but there's no alert, and "Save results" stays on. With pasted text as the second choice, the ticked "Shorten results" box came unticked too, and Save stored old.csv's 8001. A late preview also opens after the newer one has been canceled. Dropping the files does the same, and so does a first request that's lost and sent again.
2. **The CSV file is refused at a size where README.md says that it works.**
   - Input: 1,000 cases and 700 releases on the built server. The cases are "Displacement at design draft, sample hull N", in kN·m, with answers such as 123456.789 ± 0.5%. Each result is loaded with 16 or 17 digits.
   - Right: the file, since README.md says that it works for that log, and at 700,000 rows.
   - Seen: 507, "this needs more than a request's memory limit". The screens are refused at that size too, as README.md says, so the results can't be read at all. It worked at 350,000 rows.

### For the owner to decide
Each of these was seen, and none is ruled out today.
- **A shortened result can pass a later tolerance that the run's own number fails.** Hull is 8000 ± 1000 by mistake, and `Hull,8010.4` is loaded shortened, as 8010. An architect corrects the tolerance to 10 while the release is open. It then passes, with no warning, though its source says 8010.4. Should a verdict warn of that?
- **Shortening can be blamed as drift.** `Hull,8002.126` is loaded unticked in 1.0, and ticked in 1.1. The overview says "1.1 accounts for 100% of the drift that releases added", though both runs printed the same number.
- **Names that are pasted into the grid are ignored.** With the cursor on Hull's name, pasting the two columns `Tank 299` and `Hull 8001` gives Hull 299 and Tank 8001. It only says "Changed 2 cells. 2 cells can't be edited." Two cases with close answers could swap results unnoticed.
- **Cancel stays on while a load is being saved, and doesn't stop it.** The results are saved, and the release opens with them.
- **A typo can become impossible to correct.** 1.0 has Hull as 80020. Hull is retired, 1.0 is judged again, and then 1.1 is judged. The typo stays in Hull's history, and a correction gets "This release wasn't judged on that case."
- **At 9,000 cases, a release can be neither judged nor discarded.** Both get 413, "the request is too large", and no other release can be started. README.md's advice for a large log is a higher `memory`, which is a different limit.
- **The gaps in trust that README.md and NOTES.md name are as they say.** One developer can correct a failure into a pass. Retiring a failing case lets the newest release pass. An admin can make a developer an architect and back, so that one person moves an answer and passes on it. A source takes any file name. An unused case's unit can go from t to kg with no reason.

### What was tried
- On the built server, 120,000 loaded numbers, shortened and not, near halves, limits and zero. All matched a model in exact fractions.
- About 60 odd lines and typed numbers: byte order marks, quotes, decimal commas, stray tabs and huge exponents. Names that look like formulas in the CSV file.
- A visitor, inviting or joining with a taken address, eight loads at once, a repeated load, a kill and restart, and a restart after the first admin was disabled.
- 500 cases and 600 releases, each case with its own tolerance. Every screen's data came in under a second.
- In scenes: pasting into the grid, typing offline or while a case is retired, two people revising or correcting at once, lost replies, and random steps. The page's forecast agreed with the server's verdict at the limits of the numbers.
- In Chromium, long numbers at 1280 and 390 pixels, and a table of 224 cases.

## 2027-01-09, at c436647
The last review mostly used calls and scenes, so this one used a mouse, touch and keys in Chromium, on the built server. It found three bugs, all in typing results into an open release. The code hasn't changed, so the two above still stand.

### Bugs
1. **The first click in a long table picks a lower row, so the number overwrites another case's result, with no warning.**
   - Input: Tank 1 to Tank 20 are each 300 ± 10 t. The open release has 300 for each, but a failing 320 for Tank 4. In a window of 1280 × 800, a developer opens the release, clicks the middle of Tank 3's result, types 305 and presses Enter. The mouse doesn't move during the click.
   - Right: Tank 3 is 305, and the release would still fail. The screen says "Click a result and type."
   - Seen: the page scrolls 26 pixels during the click, and the cursor ends on Tank 4. Its 320 becomes 305, Tank 3 keeps 300, and the screen says "Ready to pass." A double click does the same. So do 1280 × 720 and 1536 × 730, with or without results in the table, and at 1366 × 650 it's Tank 5 that's overwritten. At 1920 × 950 it's right.
2. **After a release's first result is typed, clicking the next one picks the row above, again with no warning.**
   - Input: Hull is 8000 ± 10 t and Tank is 300 t ± 1%, and the open release has no results. A developer clicks Hull's result and types 8001. Without pressing Enter, they click the middle of Tank's, type 301 and press Enter.
   - Right: Hull is 8001 and Tank is 301.
   - Seen: the table moves down 30 pixels during the second click. Hull is saved as 301, the 8001 is gone, and Tank has no result. With Draft fore at 8.2 ± 0.05 m, a failing 8.29 was replaced in this way by Draft aft's 8.21, which is within tolerance. It needs no scrolling, and happens at 1920 pixels wide too. It doesn't if the release already has a result.
3. **On a touch screen, tapping the next result throws away the one that was just typed.**
   - Input: the same two cases, on a phone or a tablet. A developer taps Hull's result, types 8001, taps Tank's, types 301 and presses Enter. In a scene, that's `tab.tap(result_cell(1))` and then `tab.tap(result_cell(2))`, with no Enter between.
   - Right: both are saved. Leaving a result keeps it when that's done with a mouse, or by tapping "Record verdict".
   - Seen: only Tank's is saved, whether or not the release has other results. A toast says "This page has changed, and your text may not have been saved", and quotes the number. When a failing 8025 was typed over Hull's 8001, the 8001 stayed, and a pass was recorded on it.

### For the owner to decide
Each of these was seen, and none is clearly ruled out today.
- **One loose tolerance in the past flattens a case's chart.** Hull is judged once at 8000 ± 1000, which is then corrected to ± 10. Results of 8002, 8005, 8008 and 8012 follow. Its card on the overview has a scale of ± 1000, and the whole creep is under 2 pixels high. NOTES.md says that a scale "stops at three tolerances", but not which release's.
- **An admin's invitations outlive their account.** An admin invites a second address as an admin, and is then disabled. The link still works, and makes an admin. Whoever removes an admin has to withdraw those invitations too.
- **A printed verdict loses "Tolerance used" if its results are long.** On upright A4, with 16 or 17 digits, that column is cut off the right of the page.

### What was tried
- In the grid: fast typing, a German locale, pasting blanks, a heading or too many rows, scrolling or leaving in mid-edit, and another developer changing the same result.
- Dialogs across Back, a reload and jumps in the history, two architects editing one case, odd addresses, and filtering by areas with commas or quotes.
- Invitations that were withdrawn, repeated or disabled, and joining while invited. Being demoted, disabled or signed out with a screen open. A changed password ended the other session.
- A saved log that was cut short, had one bit changed or was missing a file. The server refused to start on each, and said why.
- Whole screens at size. With 500 cases and 600 releases, the overview took 4 seconds to draw and the other screens about a second or less, and 120 typed and 500 pasted results were accepted. A chart of 4,000 releases took 2 seconds.
