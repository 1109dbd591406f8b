# Notes

## Rules that must always hold
1. The blanket always keeps its length: the slack and the two drawings add up to it, and so does the blanket on the poster and in each frame, at every moment shown.
2. The blanket stays in one piece, with a sleeper at each end, at every moment shown.
3. Nobody is robbed while there's slack. After that, the victim loses just what the thief gains, newest flourish first.
4. The poster and the diary tell the truth: every theft so far is reported, and a draw is only billed as fair if it's exact.
5. The same script and options give the same poster or diary.
6. Every script ends in a poster or a diary, or in an announcement that names the line at fault. The whole script is checked, whatever time is shown.
7. Looking never changes the night. Any moment shows just what the script would leave if its turns stopped there, and the diary, the frames and the poster agree.
8. A night with `mirror` gives the same poster and diary as that night with the movements written out by hand.
9. A refused command leaves every file as it was.
10. The first sleeper named lies to the left of the second after nothing but tucks, kicks and snores, and whenever the ends are within an eighth of a foot of each other. Each sleeper stays at their own end, even when they've rolled past each other or one end is directly above the other. The one exception is creep. A tuck is drawn ending up to half an inch from its start, and when that alone crosses two level ends by more than half the blanket's width, the sleepers change ends, unless one lies clear above the other with the first still on the left.

## Other rules that a user would notice

### Reading a script
- A script may be any length. So may a title, though one of some hundreds of characters is too small to read.
- `sleepers`, `blanket` and `pace` come before the first turn. The last `pace` wins, but a second title, pair of sleepers or blanket is a mistake.
- Capitals make no difference to a name or a word, except that the Turkish ı and İ have to be written the same way each time. A sleeper's name may have several words, but not "and".
- Only a line feed ends a line. Carriage returns at the end of a line are ignored. A comment refuses a carriage return anywhere else, even before more comment, but no other kind of line break.
- Only the first mistake is announced. An unclosed or overlong repeat is blamed on its first line, but if morning comes in its first round, the blame falls on the turn that's too late.
- The announcement of a turn with too many movements always says that each letter or space in a mutter counts as one.

### Turns
- Turns needn't alternate. One sleeper may take several in a row.
- Every turn has to begin before six. A script with more turns than fit is refused, and not cut short. `until morning` may stop partway through any round but its first, which has to fit whole, and no turn can follow it.
- If the other's drawing runs out too, a movement gets what there is, and the rest of it isn't drawn. That's no mistake in the script.
- Every `mirror` in a turn copies the same turn, so `mirror 2 times` doesn't swap back. A turn of nothing but snores is still the latest turn.
- A phrase that's split over two mutters is mirrored a mutter at a time, so the two may read in the opposite order.
- A `mirror` with nothing to copy, or one that makes a turn too long in any round of a repeat, is blamed on the turn's line, even if the word is in a habit. Later rounds are checked when the repeat's `end` is read, and a turn that morning cuts off isn't checked. Until a habit is used, each `mirror` in it counts as one movement.

### The picture
- Only kicks and bent rolls turn a sleeper. One who loses a whole flourish faces as they did when they began it.
- A robbed roll or letter stops short, and a robbed tuck or coil is pulled tighter. But a robbed coil may open out to hold its sleeper, if it's now their newest flourish and still has 80 feet.
- A sleeper who faces left writes from the last letter to the first, so that it reads properly. They lose the first letters first.
- Slack that's left lies folded between the two drawings, and moves them apart.
- A sleeper lies on top of the drawing at their own end, and may hide a small flourish altogether.
- A frame always has a moon, since every turn begins before six. If neither sleeper has a finest hour, `--finest` adds nothing.

### The words
- The colder sleeper tops the bill: THE HUMAN ICICLE with nothing, THE INCREDIBLE SHIVER with up to half of the other's share, and THE SILENT MARTYR with more. If neither draws, they're THE LIVING STATUES. The warmer is billed by what most of their blanket went on. A tie goes to coils, then tucks, then letters.
- All that one turn takes is one theft. It counts coils as they were made, even if they form one spiral.
- The poster grows longer to list every theft. A long name is wrapped or split, in the small print and in a frame's caption, and a long title is set smaller.
- In the diary, a turn in a repeat has its own line's number each time, and a turn that uses a habit has the turn's and not the habit's. What it got includes what it stole, and what it asked for includes what a `mirror` copied. A line's number has no commas.

### Options
- `-o` goes by the name as it's written, so a link with another name can still lead to a `.night` file and replace it.
- The hour after `--at` may begin with a zero, as in `01:30 am`, but can't have three digits.
- A `.night` name after `-o` is refused before a wrong `--at` is, and both are refused before the script is read.
