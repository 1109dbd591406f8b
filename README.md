# The Great Blanket Act

This is a drawing language with two sleepers for pens and one blanket for ink. You write a night's sleep as a short script, and the command writes the dawn as an SVG circus poster. Once the slack is gone, whatever one sleeper draws is pulled out of the other's drawing, newest flourish first.

## Making a poster

Run this in the project's folder, and then open tmp/tug.svg in a browser.

```sh
stet build
cat > tmp/tug.night <<'END'
sleepers Mabel and Arthur
blanket 300 feet
Arthur: roll 40
Mabel: coil left 300
END
tmp/main tmp/tug.night -o tmp/tug.svg
```

Mabel's spiral needs the whole blanket, so she takes Arthur's 40 feet, and he is billed as THE HUMAN ICICLE. A poster opens 1,000 pixels wide and as long as it needs, and scales in proportion if a web page gives it another width.

There are five longer nights to try in the same way.

| Night | What happens |
|-|-|
| [icicle](nights/icicle.night) | Mabel ends in a 900-foot spiral, and Arthur as THE HUMAN ICICLE. |
| [fair-draw](nights/fair-draw.night) | Two rosettes, four thefts each, and A PERFECTLY FAIR DRAW. |
| [goodnight](nights/goodnight.night) | Edmund's "goodnight" is abridged to "go". |
| [heart](nights/heart.night) | Ida draws half a heart, and Otto says only `mirror`. |
| [loops](nights/loops.night) | A ring of somersaults, and the same 54 feet stolen all night. |

## Writing a night

    night "A Small Disagreement"    # optional
    sleepers Mabel and Arthur       # left and right, up to 100 characters each
    blanket 600 feet                # one stripe to a foot, up to 100000
    pace 30 minutes                 # optional: a turn takes 10 otherwise

    habit petal: tuck 40, kick left 60

    Arthur: roll 25, petal 6 times
    repeat 2 times
      Mabel: mutter "z"
    end
    until morning
      Mabel: coil left 60
      Arthur: snore
    end

A turn is a name, a colon and some movements with commas between them. The sleepers start back to back, each facing their own side of the poster, and the night runs from 10 p.m. to 6 a.m.

| Movement | What it lays out |
|-|-|
| `roll 20` | 20 feet, straight ahead. |
| `roll 20 left 90` | 20 feet that bend by 90 degrees, `left` or `right`. 360, the most, is a loop. |
| `coil left 300` | A spiral of 300 feet, ending at its centre. Coiling the same way again adds to it. |
| `tuck 40` | A petal of 40 feet, out and back. Tucks with kicks between them make a rosette. |
| `kick right 60` | Nothing, but turns the sleeper on the spot. |
| `mutter "mine"` | Joined-up letters, from a to z and spaces. A letter takes 25 to 89 feet. |
| `snore` | Nothing at all. |
| `mirror` | All of the other sleeper's latest turn, with left and right swapped. |

A `habit` names some movements, and may use earlier habits. Any movement or habit can be followed by `3 times`, up to 10,000 movements in a turn. Each letter or space in a mutter counts as one movement, so `mutter "goodnight"` is nine, even in a habit or when `mirror` copies it. Numbers are whole, and `feet`, `degrees` and `minutes` may be left out.

### Mirroring

    Ida: kick right 45, roll 106, roll 164 right 215, coil left 110
    Otto: mirror    # kick left 45, roll 106, roll 164 left 215, coil right 110

`mirror` swaps the side of every roll, coil and kick. Tucks and snores stay as they are, and muttered words still read properly. It copies what the other asked for, even if they got less or have been robbed since, and the copies count towards the 10,000 movements in a turn.

The latest turn is the one most recently taken, so in a repeat it may differ from round to round. If that turn had a `mirror`, what it stood for is swapped back. Mirroring a sleeper who hasn't yet taken a turn is a mistake.

## Before dawn

Three options show the rest of the night. They work alone or together.

    tmp/main nights/icicle.night --at 10.30pm -o tmp/rosette.svg
    tmp/main nights/goodnight.night --finest -o tmp/goodnight.svg
    tmp/main nights/icicle.night --diary --at 1.40am

**`--at TIME`** shows the night as it stands then, under a moon. The turns that begin at or before that time count, each of them whole, though the whole script is still checked for mistakes. Write a time from 10 p.m. to 6 a.m. as `11pm`, `1.40am` or `"1:40 A.M."`. At six it's dawn.

**`--finest`** adds a small framed stage below the bill for each sleeper's finest hour, which is the earliest turn, up to the time shown, after which their share was greatest. A sleeper who never held any has no frame. It makes no difference to the diary.

**`--diary`** gives plain text in place of the poster, with a line for every turn. The third command above ends:

    1.20 a.m., line 14: Arthur asked for 0 ft and got 0 ft. Mabel, 540 ft. Arthur, 330 ft. Slack, 30 ft.
    1.40 a.m., line 15: Mabel asked for 60 ft and got 60 ft. Mabel, 600 ft. Arthur, 300 ft. Slack, 0 ft.
      Mabel took 30 ft from Arthur: part of a tuck.
    Finest hour: Mabel, 600 ft at 1.40 a.m.
    Finest hour: Arthur, 330 ft at 10.00 p.m.
    At 1.40 a.m.: Mabel, 600 ft. Arthur, 300 ft. Slack, 0 ft. In all, 900 ft, as at bedtime.

## Files and mistakes

With no script named, the command reads standard input, and with no `-o` it prints. A mistake in the script gets an announcement that names its line, and exit code 1. A wrong option or trouble with a file gets exit code 2.

`-o` refuses any name that ends in `.night`, in capitals or not, even if there's no such file. It also refuses the script that's being read, or an exact copy of it, under any name. **Any other file is replaced without warning,** even a script, so give your scripts names that end in `.night`.

[NOTES.md](NOTES.md) has the finer rules.

## How sure we are

### What is proved

These hold for every script, at dawn or any earlier time.

- **The blanket keeps its length.** The slack and the two drawings always add up to it, and it's laid out as one chain, in order, with four links to a foot.
- **Nobody is robbed while there's slack.** A movement gets what it asks for, or else leaves its sleeper with the whole blanket. What it gains goes into one new flourish of the shape asked for, and it takes only from the newest end of the other's drawing.
- **The record is true.** It has the time, the gain and the shares for each turn that has begun. It has a theft, with the right feet and flourishes, just where the other sleeper lost something. Each finest hour is the right turn.
- **Looking changes nothing.** At any time, the blanket is what the script would leave if its turns stopped there.
- **A `mirror` copies the other sleeper's latest turn,** with left and right swapped and the same feet and degrees, and is refused if there's no such turn.
- **The right titles are chosen** for the shares and the shapes, though how a tie between shapes is broken is only tested. A draw is fair just when the shares are equal and not nothing, and a sleeper is given a cold pose just when they have less than the other.
- **Reading a script comes to an end,** and so does making its poster or diary. Every turn begins before six, and a mistake is blamed on a line that the script has.
- **No file is touched** if the name after `-o` ends in `.night`. Nothing is saved when a script is refused for a mistake, or because it would be saved over.

The compiler also checks that making a poster or a diary can't reach a clock, a file or a random number.

### What is only tested

The proofs about the night begin with the turns as they've been read, and stop before anything is written as SVG or as a diary. The rest is tested, by examples and against slow models.

- **Reading is only tested.** That includes what the words mean, which turns a repeat takes, the count of 10,000 movements, which line is at fault and the time after `--at`.
- **The picture is only tested.** That includes the shapes, how far a roll bends, which way a robbed sleeper faces, where the sleepers lie, and that the SVG's blanket is in one piece of the right length. Type is checked for overlaps by the widths of Times, so a wider font may differ. The poster's size is measured in Chromium alone.
- **What is printed is only tested.** That includes the bill, the small print, the frames and the diary, and that a night with `mirror` prints as it would if written out by hand.
- **Recognising the script that's being read is only tested,** through names, links and pipes. So are the exit codes, the messages, and that any other refusal saves nothing. We rely on Stet's library to leave the old file whole when a save fails.

It isn't proved that the command never panics. Some indexes, sums and ranges are checked as it runs, and one that failed would stop it with exit code 101. No script is known to do that.

Time and memory are only measured. The fullest night takes about a second and 330 MB, or two seconds and 430 MB with `--finest`, and a long script can add about 60 times its own size. A poster can reach about 40 MB, or three times that with frames, which a browser is slow to show.

To run the checks, use `stet prove --thorough` and `stet test --thorough --scripts`.
