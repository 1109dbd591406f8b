# Notes

## Open questions about the spec
- **Must the turns alternate?** We let one sleeper take several in a row, since the other may be fast asleep.
- **What if the other's drawing runs out too?** The movement gets what there is, and the rest of it isn't drawn. That's no mistake in the script: it's how most nights end.
- **When is morning?** At six, eight hours after bedtime. A script with more turns than fit is refused, rather than cut short.
- **Must the first round of `until morning` fit?** We say yes, so that no written turn is silently left out. So an `until morning` around 20 turns, even from a `repeat`, is refused when the night has room for 16. It could stop at six instead, as later rounds do.
- **May there be limits?** The spec gives none. We stop at 100,000 feet, a poster of up to about 40 MB, 10,000 movements in a turn, since habits multiply, and 100 characters in a sleeper's name, since every theft prints it. A script may be any length, and 10 MB of it can take 530 MB of memory. So may a title, though one of some hundreds of characters is too small to read.
- **May a sleeper hide part of the drawing?** They lie on top of it at their own end, so a small tuck can be hidden altogether. They could be drawn under the blanket, or smaller.

## Rules that must always hold
1. The blanket always keeps its length: the slack and the two drawings add up to it, and so does the blanket on the poster.
2. The blanket stays in one piece, with a sleeper at each end.
3. Nobody is robbed while there's slack. After that, the victim loses just what the thief gains, newest flourish first.
4. The poster tells the truth: every theft is in the small print, and a draw is only billed as fair if it's exact.
5. The same script gives the same poster.
6. Every script ends in a poster, or in an announcement that names the line at fault.

## Other rules that a user would notice
- A robbed roll or letter stops short, and a robbed tuck or coil is pulled tighter. A sleeper who loses a whole flourish faces as they did when they began it.
- Only kicks and bent rolls change the way that a sleeper faces.
- A sleeper who faces left writes from the last letter to the first, so that it reads properly. They lose the first letters first.
- Slack that's left at dawn lies folded between the two drawings, and moves them apart.
- All that one turn takes is one theft. The poster grows longer to list them all. A name that is too wide for a row is split, and a long title is set smaller.
- The colder sleeper tops the bill: THE HUMAN ICICLE with nothing, THE INCREDIBLE SHIVER with up to half of the other's share, and THE SILENT MARTYR with more. If neither draws, they're THE LIVING STATUES. The warmer is billed by what most of their blanket went on. A tie goes to coils, then tucks, then letters.
- `until morning` may stop partway through any round but its first, and no turn can follow it. A turn counts if it begins before six.
- `sleepers`, `blanket` and `pace` come before the first turn. The last `pace` wins, but a second title, pair of sleepers or blanket is a mistake.
- Capitals make no difference to a name or a word, except that the Turkish ı and İ have to be written the same way each time. A sleeper's name may have several words, but not "and".
- Only the first mistake is announced, and no poster is written. An unclosed or overlong repeat is blamed on its first line, but if morning comes in its first round, the blame falls on the turn that's too late.
- A poster is never saved over its script, or over an exact copy, even if the script came through a pipe.
