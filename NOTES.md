# Notes

## Open questions
None.

## Rules that always hold
| Who | Sees | Does |
|-|-|-|
| A visitor, or someone who has joined and is waiting | Nothing of the log | Nothing |
| Reader | The whole log | Nothing |
| Developer | The whole log | Starts releases, types, loads and corrects results, and asks for verdicts |
| Architect | The whole log | Defines, edits and retires cases, and changes their answers, tolerances and output names |
| Admin | The whole log, and people's email addresses | Lets people in, gives roles and disables accounts |

1. A release passes only if every case has a result within tolerance of its checked answer. Being close to the previous release counts for nothing.
2. A release is judged against every case that's in use, once each, and no other, with the answers as they stand at that moment. A correction changes the result of the one case that it names, and keeps the other results and all the answers of the verdict that it corrects.
3. Only an architect can change a case, its answer or its tolerance.
4. No checked answer is ever lost. A new one goes on top of the old, with who set it and why.
5. A verdict is never changed or removed, and keeps the answers that it was judged against.
6. Only a developer can log a release, its results or its verdict.
7. A release that has been judged keeps its name and the results that were entered for it, and can't be discarded.
8. No answer, release or verdict is recorded in someone else's name, and who started a release never changes.
9. The releases' shares of a case's drift add up to that drift exactly, and a release gets no share unless it took the result further out on the side of the answer where it now is. Whatever has been there since the first result is the first release's, and no more.
10. The overview never blames a release for what was already there in a case's first result.
11. No retirement or return is ever lost, changed or recorded in someone else's name.
12. A new verdict names exactly the retired cases that it left out, and what it says of them never changes. A correction names the same ones as the verdict that it corrects.
13. A load saves exactly what its preview showed, each result under the case that its line names, or saves nothing. It never records a verdict.
14. Rounding, shortening included, never takes a result into or out of the tolerance that stood when it was loaded.
15. No load is recorded in someone else's name, and a verdict's sources never change.
16. A result that was changed or corrected by hand is never shown as loaded.
17. Shortening never moves a result by more than a thousandth of its tolerance.
18. A shortened result's source still has the number just as the run wrote it.
19. A typed number is saved under the case that was clicked or tapped, and no other, however it's left, unless it's canceled or the screen says that it was refused.
20. A preview is always of the file or text that was chosen last.
21. An earlier tolerance never stretches a chart's scale past three of today's.

## Other rules
- Each person has one role at a time, so an admin isn't an architect. An admin may change someone's role or invite a second account of their own, and the log shows neither.
- Two people may have the same name, and the log shows only names. An admin sees a newcomer's name before letting them in, but can't change it.
- A number has up to 15 digits on each side of its point, and may be written as 1.2e-3. A comma is refused, and so is a typed number that would need rounding.
- Every screen writes a negative number with "-", as the CSV file does. "−" may be typed or loaded too, and a source's number as written keeps it.
- A tolerance is an amount in the case's unit, or up to 100% of the answer with up to 6 decimals. It may be zero. A percentage allows an amount that's rounded down to 15 decimals. A result that's exactly on the limit passes.
- No name or output name belongs to two cases, retired ones included, and no two releases have the same name. Capitals, the width of a gap and invisible characters don't make a name different.
- A case may have one output name of up to 80 characters, which its screen shows. It may be the case's own name. A blank one is none.
- A case is never deleted. A retired one is left out of new verdicts and the overview, and can be brought back.
- A case's screen lists every retirement, with who, when and why, and every return, with who and when, newest first. A case that was never retired has no such list. In a log from before these were kept, the list begins with the retirement that still stood, if any.
- Retiring a case can let the newest release pass, once a developer has it judged again. The failure stays on record and on the case's chart. Bringing a case back changes no verdict, and one that missed some releases comes back with the status of its last result.
- A verdict's screen says beside its outcome how many retired cases it left out, if any, and names each with who retired it and why, as those stood when it was given. The question before a verdict gives that count too. Verdicts from before this was kept name none, and nor do their corrections. The CSV file doesn't name them.
- A case's unit is fixed once a release has used the case. Until then an architect may change it with no reason given, and its earlier answers are then shown in the new unit.
- Releases form one line, in the order that they were started. There are no branches.
- One release is open at a time. Its results don't count as drift until it's judged, and it can't be judged while no case is in use.
- A release can be judged with results missing, and then fails.
- A developer alone may correct a result of any judged release, and has to say why. That adds a verdict against the same answers, even ones that have since been replaced, so it can turn an old failure into a pass. Both verdicts and the reason stay on record.
- Only the newest judged release can be judged against changed answers or cases, and only when a developer asks. That adds a verdict too.
- A click, a double click or a tap picks the result that was under the pointer when it went down, even if the table then moves. It's only a drag once the pointer has gone more than 6 pixels. What's typed after a click or a double click replaces the result, and a tap opens it with the caret at its end.
- Picking another result, going back, reloading or closing the tab saves the result that was being typed. If that isn't a number, a message quotes it until it's dismissed or the page is closed.
- If a case is retired while a developer's cursor is on its result, the screen says so, and the cursor leaves the column of results.
- A result that someone else has just changed isn't overwritten, and a release is only judged or discarded with the name, notes, results, answers and count of retired cases that the developer was shown.
- Lists of releases follow each one's last verdict. A case's chart and figures follow the last verdict that had that case, so judging a release again after a case is retired takes nothing off its chart. The CSV file has every verdict.
- "The previous release" is the last earlier one that has a result for that case.
- A case's status is measured against today's answer. It's "near the limit" from 80% of its tolerance. It's "creeping" from 25%, if its last three changes all went away from the answer. A change that crosses the answer only counts if it leaves the result further from it than before. It's "result missing" if its last release had none. A result that's exactly the answer is "steady", even with no tolerance.
- Each part of today's distance from today's answer goes to the release that last carried the result across it. So a mistake that was reverted isn't blamed, and a release that overshot the answer is blamed for the part beyond it, even if it ended up closer: going from 20 under to 1 over earns all of the drift.
- "Most of the drift" is the fewest releases whose shares make more than half. Of two equal shares, the later release's comes first. Across cases, a share is weighed against its case's tolerance, or against its whole drift if the tolerance is zero.
- "Releases behind the drift" leaves out first results, so its order, percentages, counts of cases and "most of the drift" are of what releases added. A separate line gives the part of all the weighed drift that was already there, unless none was. If that's all of it, no release is listed. A case's own shares include its first result, and its card on the overview says that this was already there.
- On every screen, a part of the drift that would round to 100% without being all of it reads ">99%". A percentage of a tolerance may be rounded up to 100%.
- A chart's scale is just long enough for its results, steps and bands, but stops at three of today's tolerances, or at the newest result if that's further out. If both are zero, it fits the results and steps. A band that's wider than that stop doesn't lengthen the scale, and is cut off at the chart's edge, with no lines for its limits.
- An arrow marks a result beyond the scale, and is colored as a failure only if that's outside the tolerance that it's drawn against. The overview draws each case's last 12 releases.
- Every name under a chart stays inside its card and clear of its neighbors. The last point is always named, and earlier ones where there's room. A name that doesn't fit is cut short, and its point's tip has it whole.
- At 1280 pixels wide, a release's table shows every digit, "Tolerance used" and the button that corrects a result, with no scrolling sideways. On any screen, each figure above a case's chart is whole, on one line and inside the screen. Where numbers are too long for that, their type gets smaller, and none is cut short.
- Nothing limits the size of the log. README.md has the sizes at which it's known to work.

### Loading a run
- A developer may load a UTF-8 file or pasted text into the open release. It may have 5,000 lines and 500,000 bytes. Blank lines count toward that and toward line numbers, and are otherwise ignored, as is a byte order mark. A line ends with LF, CR LF or CR.
- A line has a case's name or output name, a result and optionally a unit. It's split at tabs if it has one, and otherwise at commas. Spaces around a field are ignored, inside its quotes too, and so are any around the case's own unit.
- A field may be quoted as in CSV, within its line. Quotes that don't enclose a whole field are part of its text.
- A line that names no case, or a retired one, is skipped, whatever else it holds.
- A loaded number is written as for typing, in up to 40 characters, but may have a D or d exponent and any number of decimals. It's rounded to 15, with halves away from zero, or the other way if that would bring it from outside tolerance to within. One that rounds to 1e15 is too large.
- A number as written is outside a percentage tolerance if it's beyond the rounded-down amount that this allows, even if it's within the exact percentage.
- Choosing, dropping or sending a run, even one that's then refused, ends the wait for any earlier preview, and so do Cancel and opening the file chooser. A late reply about that one, even a refusal, changes nothing on the screen.
- A preview has a box, "Shorten results". Ticking or unticking it previews the same text again, and a fresh preview keeps it as it was. It starts unticked for each text that's chosen or pasted, even after Cancel. Nothing can be saved until the new preview has come, and if it doesn't, the box goes back.
- Ticked, each result keeps the fewest decimals at which one step in the last place is at most a thousandth of the amount that its case's tolerance allows today: 2 for ± 10, 3 for ± 9.99, and none for ± 1000 or more. If that would take more than 15, the line is loaded as if unticked.
- A shortened result is rounded once, from the number as written, with halves away from zero, or the other way if that would take it into or out of tolerance. So at 8000 ± 10, 8010.004 gives 8010.01. It's marked as rounded if it differs from what was written, and is too large if it comes to 1e15.
- An empty result, or NaN, Inf or Infinity with any sign or capitals, clears the case's result. If it had none, the line is "unchanged". A case that no line names keeps its result and its source.
- These stop the whole load: any other result, a number that's too large, too few or too many fields, a second line for a case, a unit that's neither empty nor exactly the case's, and a text that names no case in use. So does a name that a case in use shares with a look-alike in an old log.
- The preview lists the problems, then the skipped lines, then each other line as new, unchanged, replacing or clearing, and then the cases that would have no result. It marks what's rounded or outside tolerance, and says whether the release would pass.
- "Save results" is only pale while it can't be pressed.
- Confirming saves nothing, and gives a fresh preview, if a line now has a problem, has begun or ceased to be skipped, or has another case, unit, old result, new result or mark. Renaming a case that its line still names doesn't stop a load, and nor does a new answer or tolerance that leaves the new result and its marks the same.
- The open release and each verdict mark each result that they list as typed or loaded, and count each kind. A loaded one, even if it was unchanged, has who last loaded it, when, the number as written, and the first 80 characters of the file's name or "pasted".
- Typing the number that's already there changes nothing, so it stays loaded. A correction makes a result typed from that verdict on, even if a later one puts the loaded number back. Judging again keeps the sources. Results in older logs are typed.
