# Notes

## Open questions
None.

## Rules that always hold
| Who | Sees | Does |
|-|-|-|
| A visitor, or someone who has joined and is waiting | Nothing of the log | Nothing |
| Reader | The whole log | Nothing |
| Developer | The whole log | Starts releases, types, loads and corrects results, and asks for verdicts |
| Architect | The whole log | Defines, edits and retires cases, and changes their answers, tolerances and output names |
| Admin | The whole log, and people's email addresses | Lets people in, gives roles and disables accounts |

1. Each person has one role at a time, and sees and does only what the table gives it.
2. A release passes only if every case has a result within tolerance of its checked answer, however close it is to the previous release.
3. A release is judged against every case that's in use, once each, with the answers as they stand at that moment, and its verdict names exactly the retired cases that it left out. A correction changes the result of the one case that it names, and keeps the other results, the answers and the left-out cases of the verdict that it corrects.
4. No checked answer, retirement, return or verdict is ever lost or changed. A new answer goes on top of the old, with who set it and why. A verdict keeps the answers that it was judged against, its sources and what it says of retired cases.
5. A release that has been judged keeps its name and the results that were entered for it, and can't be discarded.
6. No answer, retirement, return, release, load or verdict is recorded in someone else's name, and who started a release never changes.
7. The releases' shares of a case's drift add up to that drift exactly, and a release gets no share unless it took the result further out on the side of the answer where it now is. Whatever has been there since the first result is the first release's, and no more, and the overview never blames a release for it.
8. A typed number is saved under the case that was clicked or tapped, and no other, however it's left, unless it's canceled or the screen says that it was refused.
9. A preview is always of the file or text that was chosen last. A load saves exactly what its preview showed, each result under the case that its line names, or saves nothing. It never records a verdict.
10. Rounding a loaded result, or shortening it, never takes it into or out of the tolerance that stood when it was loaded, and its source has the number just as the run wrote it. Shortening never moves it by more than a thousandth of that tolerance.
11. A result that was changed or corrected by hand is never shown as loaded.
12. An earlier tolerance never stretches a chart's scale past three of today's.

## Other rules
### People
- Two people may have the same name, and the log shows only names. An admin sees a newcomer's name before letting them in, but can't change it.
- A disabled admin's invitations work until they're withdrawn.

### Numbers
- A number has up to 15 digits on each side of its point, and may be written as 1.2e-3. A comma is refused, and so is a typed number that would need rounding.
- Every screen writes a negative number with "-", as the CSV file does. "−" may be typed or loaded too.
- A tolerance is an amount in the case's unit, or up to 100% of the answer with up to 6 decimals. It may be zero. A percentage allows an amount that's rounded down to 15 decimals, even for a loaded number that has more. A result that's exactly on the limit passes.

### Cases
- No name or output name belongs to two cases, retired ones included, and no two releases have the same name. Capitals, the width of a gap and invisible characters don't make a name different.
- A case may have one output name of up to 80 characters, which its screen shows. It may be the case's own name. A blank one is none.
- A case's unit is fixed once a release has used the case. Until then an architect may change it with no reason given, and its earlier answers are then shown in the new unit.
- A case is never deleted. A retired one is left out of the overview, and can be brought back, with the status of its last result.
- A case's screen lists any retirements, with who, when and why, and any returns, with who and when, newest first. In a log from before these were kept, the list begins with the retirement that still stood.

### Releases and verdicts
- Releases form one line, in the order that they were started, with no branches. "The previous release" is the last earlier one that has a result for that case.
- One release is open at a time, and its results don't count as drift until it's judged. It can be judged with results missing, and then fails, but not while no case is in use.
- A result that someone else has just changed isn't overwritten, and a release is only judged or discarded with the name, notes, results, answers and count of retired cases that the developer was shown.
- Only the newest judged release can be judged against changed answers or cases, and only when a developer asks. That adds a verdict, so retiring a failing case can let the release pass.
- A developer alone may correct a result of any judged release, and has to say why. That adds a verdict against the same answers, even ones that have since been replaced, so it can turn an old failure into a pass.
- A result can't be corrected once its release was judged again without that case, and a newer one has been judged.
- A verdict's screen says beside its outcome how many retired cases it left out, if any, and names each with who retired it and why. The question before a verdict gives that count too. Verdicts from before this was kept name none.
- Lists of releases follow each one's last verdict. A case's chart and figures follow the last verdict that had that case, so judging a release again after a case is retired takes nothing off its chart.

### Typing results
- A click, a double click or a tap picks the result that was under the pointer when it went down, even if the table then moves. It's only a drag once the pointer has gone more than 6 pixels. What's typed after a click or a double click replaces the result, and a tap opens it with the caret at its end.
- Picking another result, going back, reloading or closing the tab saves the result that was being typed. If that isn't a number, a message quotes it until it's dismissed or the page is closed.
- If a case is retired while a developer's cursor is on its result, the screen says so, and the cursor leaves the column of results.
- Pasting into a release's table goes by position and ignores names, so named results should be loaded.

### Loading a run
- A run is a UTF-8 file or pasted text of up to 5,000 lines and 500,000 bytes. Blank lines count toward that and toward line numbers, and are otherwise ignored, as is a byte order mark. A line ends with LF, CR LF or CR.
- A line is split at tabs if it has one, and otherwise at commas. A field may be quoted as in CSV, within its line, and quotes that don't enclose a whole field are part of its text. Spaces around a field are ignored, inside its quotes too, and so are any around the case's own unit.
- A line that names no case, or a retired one, is skipped, whatever else it holds.
- A loaded number is written as for typing, in up to 40 characters, but may have a D or d exponent and any number of decimals. An empty result, or NaN, Inf or Infinity with any sign or capitals, clears the case's result. If it had none, the line is "unchanged".
- A loaded number keeps 15 decimals. Shortened, it keeps the fewest, up to 15, at which one step in the last place is at most a thousandth of the amount that its case's tolerance allows today: 2 for ± 10, 3 for ± 9.99, and none for ± 1000 or more. Either way it's rounded once, from the number as written, with halves away from zero, or the other way if that would take it into or out of tolerance. So at 8000 ± 10, 8010.004 is shortened to 8010.01. It's marked as rounded if it differs from what was written, and is too large if it comes to 1e15.
- These stop the whole load: any other result, a number that's too large, too few or too many fields, a second line for a case, a unit that's neither empty nor exactly the case's, and a text that names no case in use. So does a name that a case in use shares with a look-alike in an old log.
- The preview lists the problems, then the skipped lines, then each other line as new, unchanged, replacing or clearing, and then the cases that would have no result. It marks what's rounded or outside tolerance, and says whether the release would pass.
- Choosing, dropping or sending a run, even one that's then refused, ends the wait for any earlier preview, and so do Cancel and opening the file chooser. A late reply about that one, even a refusal, changes nothing on the screen.
- "Shorten results" starts unticked for each text that's chosen or pasted, even after Cancel. Ticking or unticking it previews the same text again. Nothing can be saved until that preview has come, and if it doesn't, the box goes back. "Save results" is only pale while it can't be pressed.
- Confirming saves nothing if a line now has a problem, has begun or ceased to be skipped, or has another case, unit, old result, new result or mark. It then gives a fresh preview, with the box as it was. No other change stops a load, so a case may be renamed if its line still names it.
- Cancel doesn't stop a load that's being saved.
- The open release and each verdict mark each result that they list as typed or loaded, and count each kind. A loaded one, even if it was unchanged, has who last loaded it, when, the number as written, and the first 80 characters of the file's name or "pasted". Results from before sources were kept are typed.
- Typing the number that's already there changes nothing, so it stays loaded. A correction makes a result typed from that verdict on, even if a later one puts the loaded number back.

### Drift
- A case's status is measured against today's answer. It's "near the limit" from 80% of its tolerance. It's "creeping" from 25%, if its last three changes all went away from the answer. A change that crosses the answer only counts if it leaves the result further from it than before. It's "result missing" if its last release had none. A result that's exactly the answer is "steady", even with no tolerance.
- Each part of today's distance from today's answer goes to the release that last carried the result across it. So a mistake that was reverted isn't blamed, and a release that overshot the answer is blamed for the part beyond it, even if it ended up closer: going from 20 under to 1 over earns all of the drift.
- "Most of the drift" is the fewest releases whose shares make more than half. Of two equal shares, the later release's comes first. Across cases, a share is weighed against its case's tolerance, or against its whole drift if the tolerance is zero.
- "Releases behind the drift" leaves out first results, so its order, percentages, counts of cases and "most of the drift" are of what releases added. A separate line gives the part of all the weighed drift that was already there, unless none was. If that's all of it, no release is listed. A case's own shares include its first result, and its card on the overview says that this was already there.
- Shortening can show as a tiny drift, as when one release loads 8002.126 whole and the next shortens it to 8002.13.
- A part of the drift that would round to 100% without being all of it reads ">99%". A percentage of a tolerance reads ">100%" if it would round to 100% but is outside.

### Charts and layout
- A chart's scale is just long enough for its results, steps and bands, but stops at three of today's tolerances, or at the newest result if that's further out. If both are zero, it fits the results and steps. A band that's wider than that stop doesn't lengthen the scale, and is cut off at the chart's edge, with no lines for its limits.
- An arrow marks a result beyond the scale, and is colored as a failure only if that's outside the tolerance that it's drawn against. The overview draws each case's last 12 releases.
- Every name under a chart stays inside its card and clear of its neighbors. The last point is always named, and earlier ones where there's room. A name that doesn't fit is cut short, and its point's tip has it whole.
- At 1280 pixels wide, a release's table shows every digit, "Tolerance used" and the button that corrects a result, with no scrolling sideways. On any screen, each figure above a case's chart is whole, on one line and inside the screen. Where numbers are too long for that, their type gets smaller, and none is cut short.
- A printed verdict with long results can lose its right-hand columns.
