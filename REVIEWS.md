# Reviews

## 2027-01-06, at a0114e1, after `mirror`

One small bug, and none in `mirror` itself.

### Bug: a turn of 1,112 movements is refused for having more than 10,000

    sleepers A and B
    blanket 100000
    A: mutter "goodnight" 1112 times

- **The right answer** is a poster or a diary. README.md lists `mutter` as one movement, and lets any movement be repeated "up to 10,000 movements in a turn". NOTES.md gives no limit on letters, and says that asking for more blanket than there is isn't a mistake.
- **The program** exits with 1, and says of line 3, "The doctor forbids more than 10000 movements in one turn." It accepts `1111 times`, and refuses `mutter "hi" 5001 times`. Few nights will meet this.

### For the owner to decide
- **A script that's changed on its way through a pipe can be saved over.** With a copy of the heart, `head -6 heart.night | tmp/main -o heart.night` exits with 0 and leaves a poster where the script was. With `cat` it's refused. NOTES.md says "never saved over its script … even if the script came through a pipe", which holds only if the pipe leaves it unchanged. Should `-o` refuse to replace any script?
- **A phrase in two mutters is mirrored with its words in reverse order.** After `Otto: mutter "good ", mutter "night"` on the right, Ida's `mirror` reads "nightgood". That follows the ticket, and one `mutter "good night"` reads properly on both sides.
- **A comment runs on past a lone carriage return.** If one comes between `A: roll 60 # hi` and `B: roll 50`, B's turn is left out without warning. With no comment it's announced as a mistake. CR LF is fine.

### What was tried
- 2,335 generated nights with letters, habits, mirrors, nested repeats and `until morning`, each against a separately written model. The 202 that it refused were blamed on the same line. The rest, at dawn or a random time, had its times, lines, feet and finest hours. Their posters, frames and diaries were those of the night written out by hand, but for line numbers. Each SVG blanket had the right length, and the small print agreed with the diary.
- 5,000 damaged copies of the example nights. Each ended in well-formed SVG or an announcement.
- The edges of the 10,000 movements, of morning and of `--at`. Sleepers called Mirror, habit and end, and names with markup, emoji, joiners and right-to-left letters. Empty scripts, and a byte-order mark.
- Saving over the script by name, link and pipe, saving to a folder, printing to a full disk, and piping the command into itself.
- The fullest nights of mirrored tucks, letters, coils and rolls, a mirror 10,000 habits deep, and scripts of 10 MB. None took over 1.6 s or 540 MB.
- Eight posters by eye in Chromium, among them the heart, mirrored words, blankets of 1 and 100,000 feet, and names of 100 characters.

### What's called proved
Two slips, planted in a scratch copy, passed `stet prove`, though README.md seemed to rule them out. The tests caught each of them.
- Every later round of a repeat took the script's first turn in place of its own turns.
- A mirrored roll spread its degrees over a different length, and so didn't turn as far.
