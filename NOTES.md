# Notes

## Open questions about the spec
- **Must the turns alternate?** We let one sleeper take several in a row, since the other may be fast asleep.
- **What if the other's drawing runs out too?** The movement gets what there is, and the rest of it isn't drawn. That's no mistake in the script: it's how most nights end.
- **When is morning?** At six, eight hours after bedtime. A script with more turns than fit is refused, rather than cut short.

## Rules that must always hold
1. The blanket always keeps its length: the slack and the two drawings add up to it, and so does the blanket on the poster.
2. The blanket stays in one piece, with a sleeper at each end.
3. Nobody is robbed while there's slack. After that, the victim loses just what the thief gains, newest flourish first.
4. The poster tells the truth: every theft is in the small print, and a draw is only billed as fair if it's exact.
5. The same script gives the same poster.
6. Every script ends in a poster, or in an announcement that names the line at fault.
