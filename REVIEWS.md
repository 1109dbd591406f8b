# Reviews

## 2027-01-06, at a0114e1, after `mirror`

One small bug, and none in `mirror` itself.

### Bug: a turn of 1,112 movements is refused for having more than 10,000

    sleepers A and B
    blanket 100000
    A: mutter "goodnight" 1112 times

- **The right answer** is a poster or a diary. README.md lists `mutter` as one movement, and lets any movement be repeated "up to 10,000 movements in a turn". NOTES.md gives no limit on letters, and says that asking for more blanket than there is isn't a mistake.
- **The program** exits with 1, and says of line 3, "The doctor forbids more than 10000 movements in one turn." It accepts `1111 times`, and refuses `mutter "hi" 5001 times`. Few nights will meet this.

### For the owner to decide
- **A script that's changed on its way through a pipe can be saved over.** With a copy of the heart, `head -6 heart.night | tmp/main -o heart.night` exits with 0 and leaves a poster where the script was. With `cat` it's refused. NOTES.md says "never saved over its script … even if the script came through a pipe", which holds only if the pipe leaves it unchanged. Should `-o` refuse to replace any script?
- **A phrase in two mutters is mirrored with its words in reverse order.** After `Otto: mutter "good ", mutter "night"` on the right, Ida's `mirror` reads "nightgood". That follows the ticket, and one `mutter "good night"` reads properly on both sides.
- **A comment runs on past a lone carriage return.** If one comes between `A: roll 60 # hi` and `B: roll 50`, B's turn is left out without warning. With no comment it's announced as a mistake. CR LF is fine.

### What was tried
- 2,335 generated nights with letters, habits, mirrors, nested repeats and `until morning`, each against a separately written model. The 202 that it refused were blamed on the same line. The rest, at dawn or a random time, had its times, lines, feet and finest hours. Their posters, frames and diaries were those of the night written out by hand, but for line numbers. Each SVG blanket had the right length, and the small print agreed with the diary.
- 5,000 damaged copies of the example nights. Each ended in well-formed SVG or an announcement.
- The edges of the 10,000 movements, of morning and of `--at`. Sleepers called Mirror, habit and end, and names with markup, emoji, joiners and right-to-left letters. Empty scripts, and a byte-order mark.
- Saving over the script by name, link and pipe, saving to a folder, printing to a full disk, and piping the command into itself.
- The fullest nights of mirrored tucks, letters, coils and rolls, a mirror 10,000 habits deep, and scripts of 10 MB. None took over 1.6 s or 540 MB.
- Eight posters by eye in Chromium, among them the heart, mirrored words, blankets of 1 and 100,000 feet, and names of 100 characters.

### What's called proved
Two slips, planted in a scratch copy, passed `stet prove`, though README.md seemed to rule them out. The tests caught each of them.
- Every later round of a repeat took the script's first turn in place of its own turns.
- A mirrored roll spread its degrees over a different length, and so didn't turn as far.

## 2027-01-06, at 839d9ac, a second look

This one looked at the picture, where the last looked mostly at the numbers. One small bug, and no wrong share, theft or bill.

### Bug: a rosette can put the sleepers on each other's sides of the bed

    sleepers Mabel and Arthur
    blanket 240
    habit petal: tuck 40, kick left 60
    Mabel: petal 6 times

- **The right answer** has Mabel, in her cocoon, on the left, and Arthur the icicle on the right. README.md says that the names are "left and right", that a tuck goes "out and back", and that a kick turns "on the spot". So neither has gone anywhere, and in the SVG both ends of the blanket are at the same point.
- **The program** draws the icicle on the left and the cocoon on the right, just as it does if the turn is Arthur's. The sleepers have no labels, so the picture suggests that Mabel froze, while the bill rightly says that Arthur did.
- With a blanket that just fits, these six petals swap the sleepers at every size from 20 to 100 feet. Four petals with `kick left 90` swap them at 40 and 43 feet, but not at 41 or 42. It also happens with 3, 5 and 8 petals, and to the right sleeper's rosettes.

### For the owner to decide
- **`-o` replaces another script without warning.** In a folder with just heart.night and icicle.night, `tmp/main -o *.night` exits with 0 and leaves the icicle's poster in heart.night. NOTES.md allows that. It's another reason to ask the last review's question about `-o`.
- **A robbed coil can grow.** On 110 feet of blanket, `B: coil left 100, roll 10` makes a spiral 16 feet high. After `A: roll 15` it has lost 5 feet, and is 20 feet high, since it has opened to hold its sleeper. That looks deliberate, but NOTES.md says that a robbed coil "is pulled tighter".
- **One spiral is reported as several coils.** On 300 feet, `B: coil left 100 3 times` draws one spiral, and `A: roll 250` is said to take "2 coils and part of a coil".
- **More thefts make the poster smaller in a browser.** Chromium fits all of it into the window, with no scrolling. At `pace 1`, with a theft in nearly every turn, the poster is about 160 pixels wide in a window of 1280 by 900, and its small print can't be read.

### What was tried
- The direction of every link that the sleepers drew in 1,500 generated nights of bent rolls, kicks and thefts, against a model that moves a foot at a time. The worst was 2.2 degrees out. The model keeps fractions of a degree after a theft, and the program doesn't.
- 500 mirrored drawings of rolls, coils and tucks, with and without slack. Their outlines were symmetrical to a tenth of a foot.
- Tucks and coils at sizes from 1 to 100,000 feet. Each tuck closed, and each coil ended near its centre without crossing itself. All 26 letters have the same shape from either side.
- 150 posters with frames and names of up to 100 wide, Cyrillic, Hebrew, Arabic or emoji characters, measured in Chromium. No line of type met another or crossed the border. Another 21 were checked by eye, among them overlapping spirals and a straight roll of 100,000 feet.
- The example nights cut short at every byte, each of which gave a diary or an announcement. A script given twice, and one in UTF-16. Numbers such as `1,000` and `5.5`, habits called `3`, `times` and `until`, `#` in titles and names, and no-break spaces.
- Named and slow pipes, dangling and looping links, file names that aren't UTF-8, closed streams, and a save that failed partway, which left the old file whole.
