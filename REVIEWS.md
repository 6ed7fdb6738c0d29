# Reviews

## 2027-01-09, at 3b9fafd
Two bugs, both small. Neither makes a verdict disagree with its results, or shows the log to an outsider.

### Bugs
1. **A slow preview replaces a newer one, with no warning.**
   - Input: Hull is 8000 ± 10 t. A developer chooses old.csv (`Hull,8001`), whose preview takes 3 seconds. Before it comes, they choose new.csv (`Hull,8025`). In a scene, that's `tab.set_network(:late_reply(3s), only: "try_out")` for the first, and `:ok` for the second.
   - Right: the preview stays that of new.csv, since it's what they chose last, and what they've been reading.
   - Seen: it shows 8025, "Outside tolerance", and then turns by itself into old.csv's 8001. The file's name changes too, but there's no alert, and "Save results" stays on. With pasted text as the second choice, the ticked "Shorten results" box came unticked too, and Save stored old.csv's 8001. A late preview also opens after the newer one has been canceled. Dropping the files does the same, and so does a first request that's lost and sent again.
2. **The CSV file is refused at a size where README.md says that it works.**
   - Input: 1,000 cases and 700 releases on the built server. The cases are "Displacement at design draft, sample hull N", in kN·m, with answers such as 123456.789 ± 0.5%. Each result is loaded with 16 or 17 digits.
   - Right: the file, since README.md says that it works for that log, and at 700,000 rows.
   - Seen: 507, "this needs more than a request's memory limit". The screens are refused at that size too, as README.md says, so the results can't be read at all. It worked at 350,000 rows.

### For the owner to decide
Each of these was seen, and none is ruled out today.
- **A shortened result can pass a later tolerance that the run's own number fails.** Hull is 8000 ± 1000 by mistake, and `Hull,8010.4` is loaded shortened, as 8010. An architect corrects the tolerance to 10 while the release is open. It then passes, with no warning, though its source says 8010.4. Should a verdict warn of that?
- **Shortening can be blamed as drift.** `Hull,8002.126` is loaded unticked in 1.0, and ticked in 1.1. The overview says "1.1 accounts for 100% of the drift that releases added", though both runs printed the same number.
- **Names that are pasted into the grid are ignored.** With the cursor on Hull's name, pasting the two columns `Tank 299` and `Hull 8001` gives Hull 299 and Tank 8001. It only says "Changed 2 cells. 2 cells can't be edited." Two cases with close answers could swap results unnoticed.
- **Cancel stays on while a load is being saved, and doesn't stop it.** The results are saved, and the release opens with them.
- **A typo can become impossible to correct.** 1.0 has Hull as 80020. Hull is retired, 1.0 is judged again, and then 1.1 is judged. The typo stays in Hull's history, and a correction gets "This release wasn't judged on that case."
- **At 9,000 cases, a release can be neither judged nor discarded.** Both get 413, "the request is too large", and no other release can be started. README.md's advice for a large log is a higher `memory`, which is a different limit.
- **The gaps in trust that README.md and NOTES.md name are as they say.** One developer can correct a failure into a pass. Retiring a failing case lets the newest release pass. An admin can make a developer an architect and back, so that one person moves an answer and passes on it. A source takes any file name. An unused case's unit can go from t to kg with no reason.

### What was tried
- On the built server, 120,000 loaded numbers, shortened and not, near halves, limits and zero. All matched a model in exact fractions.
- About 60 odd lines and typed numbers: byte order marks, quotes, decimal commas, stray tabs and huge exponents. Names that look like formulas in the CSV file.
- A visitor, inviting or joining with a taken address, eight loads at once, a repeated load, a kill and restart, and a restart after the first admin was disabled.
- 500 cases and 600 releases, each case with its own tolerance. Every screen's data came in under a second.
- In scenes: pasting into the grid, typing offline or while a case is retired, two people revising or correcting at once, lost replies, and random steps. The page's forecast agreed with the server's verdict at the limits of the numbers.
- In Chromium, long numbers at 1280 and 390 pixels, and a table of 224 cases.
