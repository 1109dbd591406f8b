# Notes

## Open questions about the spec
- **Should tucks be drawn so that they close exactly?** `kick left 90, tuck 2 400 times` creeps 16 feet, which can carry one end past the other. Closing them would change every poster with a tuck, so we leave the blanket as it is, and let the sleepers change ends.
- **Who lies on the left when one end is directly above the other,** as after `kick right 90, roll 10` with no slack? They're neither at one spot nor past each other, so each stays at their own end, and either may be on the left.
- **Should a comment refuse the rarer line breaks too,** such as a form feed or U+2028? An editor that breaks the line there would show a turn that's really part of the comment. We refuse only the carriage return.

## Rules that must always hold
1. The blanket always keeps its length: the slack and the two drawings add up to it, and so does the blanket on the poster and in each frame, at every moment shown.
2. The blanket stays in one piece, with a sleeper at each end, at every moment shown.
3. Nobody is robbed while there's slack. After that, the victim loses just what the thief gains, newest flourish first.
4. The poster and the diary tell the truth: every theft so far is reported, and a draw is only billed as fair if it's exact.
5. The same script and options give the same poster or diary.
6. Every script ends in a poster or a diary, or in an announcement that names the line at fault. The whole script is checked, whatever time is shown.
7. Looking never changes the night. Any moment shows just what the script would leave if its turns stopped there, and the diary, the frames and the poster agree.
8. A night with `mirror` gives the same poster and diary as that night with the movements written out by hand.
9. A refused command leaves every file as it was.
10. After nothing but tucks, kicks and snores, the first sleeper named lies to the left of the second.

## Other rules that a user would notice
- Turns needn't alternate. One sleeper may take several in a row.
- If the other's drawing runs out too, a movement gets what there is, and the rest of it isn't drawn. That's no mistake in the script.
- Morning is at six, eight hours after bedtime. A script with more turns than fit is refused, and not cut short.
- The first round of `until morning` must fit, so that no written turn is silently left out. An `until morning` around 20 turns, even from a `repeat`, is refused when the night has room for 16.
- The limits are 100,000 feet of blanket, 10,000 movements in a turn and 100 characters in a sleeper's name. Each letter or space in a mutter counts as one movement, and the announcement says so. A script may be any length. So may a title, though one of some hundreds of characters is too small to read.
- A sleeper lies on top of the drawing at their own end, and may hide a small flourish altogether.
- When both ends are at the same spot, to within an eighth of a foot, the first sleeper named lies on the left, on the stage and in frames. Sleepers who have rolled past each other stay at their own ends.
- A tuck is drawn ending up to half an inch from its start, so many of them make an end creep. That doesn't count as going anywhere. If creep alone crosses two level ends by more than half the blanket's width, the first sleeper named takes whichever end is on the left.
- A robbed roll or letter stops short, and a robbed tuck or coil is pulled tighter. But a robbed coil may open out to hold its sleeper, if it's now their newest flourish and still has 80 feet. A sleeper who loses a whole flourish faces as they did when they began it.
- Only kicks and bent rolls change the way that a sleeper faces.
- A sleeper who faces left writes from the last letter to the first, so that it reads properly. They lose the first letters first.
- Slack that's left at dawn lies folded between the two drawings, and moves them apart.
- A theft counts coils as they were made, even if they form one spiral.
- All that one turn takes is one theft. The poster grows longer to list them all. A name that is too wide for a row is split, and a long title is set smaller.
- The colder sleeper tops the bill: THE HUMAN ICICLE with nothing, THE INCREDIBLE SHIVER with up to half of the other's share, and THE SILENT MARTYR with more. If neither draws, they're THE LIVING STATUES. The warmer is billed by what most of their blanket went on. A tie goes to coils, then tucks, then letters.
- `until morning` may stop partway through any round but its first, and no turn can follow it. A turn counts if it begins before six.
- `sleepers`, `blanket` and `pace` come before the first turn. The last `pace` wins, but a second title, pair of sleepers or blanket is a mistake.
- Capitals make no difference to a name or a word, except that the Turkish ı and İ have to be written the same way each time. A sleeper's name may have several words, but not "and".
- Every `mirror` in a turn copies the same turn, so `mirror 2 times` doesn't swap back. A turn of nothing but snores is still the latest turn.
- The movements that a `mirror` copies count towards the 10,000 in a turn.
- A phrase that's split over two mutters is mirrored a mutter at a time, so the two may read in the opposite order.
- A `mirror` with nothing to copy, or one that makes a turn too long in any round of a repeat, is blamed on the turn's line, even if the word is in a habit. Later rounds are checked when the repeat's `end` is read, and a turn that morning cuts off isn't checked. Until a habit is used, each `mirror` in it counts as one movement.
- Only a line feed ends a line. Carriage returns at the end of a line are ignored, but one anywhere else in a comment is a mistake, even if only more comment follows it.
- Only the first mistake is announced, and nothing is written. An unclosed or overlong repeat is blamed on its first line, but if morning comes in its first round, the blame falls on the turn that's too late.
- `-o` goes by the name as it's written, so a link with another name can still lead to a `.night` file and replace it. A `.night` name is refused before a wrong `--at` is.
- `--at` counts the turns that begin at or before its time, each of them whole. 6.00 a.m. is dawn, and any earlier time has a moon. Its hour may begin with a zero, as in `01:30 am`, but can't have three digits. A wrong time is refused before the script is read.
- A sleeper's finest hour is the earliest of the turns that count after which their share was greatest. One who never held any has none.
- In the diary, a turn in a repeat has its own line's number each time, and a turn that uses a habit has the turn's and not the habit's. What it got includes what it stole, and what it asked for includes what a `mirror` copied. A line's number has no commas.
- A frame always has a moon, since every turn begins before six. A long name in its caption is wrapped. If neither sleeper has a finest hour, `--finest` adds nothing.
