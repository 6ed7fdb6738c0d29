# Notes

## Open questions
The brief is silent on these. Each says what the app does for now.

- **Can a mistyped result be put right after its release is judged?** Yes. A developer corrects it and says why. That adds a verdict against the same answers, and the first one stays on record.
- **If an architect changes an answer, can a release that failed pass after all?** Only the newest judged release, and only when a developer asks for it to be judged again. That adds a verdict too.
- **Is the admin an architect?** No. Each person has one role, so that whoever types the results can't move the answer. An admin could still invite a second account of their own.
- **Are there branches of releases?** No. Releases form one line, in the order that they were started.

## Rules that always hold
| Who | Sees | Does |
|-|-|-|
| A visitor, or someone who has joined and is waiting | Nothing of the log | Nothing |
| Reader | The whole log | Nothing |
| Developer | The whole log | Starts releases, enters and corrects results, and asks for verdicts |
| Architect | The whole log | Defines, edits and retires cases, and changes their answers and tolerances |
| Admin | The whole log, and people's email addresses | Lets people in, gives roles and disables accounts |

1. A release passes only if every case has a result within tolerance of its checked answer. Being close to the previous release counts for nothing.
2. A release is judged against every case that's in use, with the answers as they stand at that moment. A correction keeps the answers of the verdict that it corrects.
3. Only an architect can change a case, its answer or its tolerance.
4. No checked answer is ever lost. A new one goes on top of the old, with who set it and why.
5. A verdict is never changed or removed, and keeps the answers that it was judged against.
6. Only a developer can log a release, its results or its verdict.
7. A release that has been judged keeps its name and can't be discarded.
8. Nothing is recorded in someone else's name.
9. The releases' shares of a case's drift add up to that drift exactly, and a release that didn't move the result away from the answer gets no share.
