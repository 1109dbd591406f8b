# The Great Blanket Act

A drawing language with two sleepers for pens and one blanket for ink. You write a night's sleep, and the command writes the dawn as an SVG circus poster. Once the slack is gone, whatever one sleeper draws is pulled out of the other's drawing, newest flourish first.

    stet build
    tmp/main nights/icicle.night -o tmp/icicle.svg

Open the poster in a browser. It opens 1,000 pixels wide and as long as it needs, and scales in proportion if a web page gives it another width. With no script named, the command reads standard input, and with no `-o` it prints. A mistake in the script gets an announcement and exit code 1. A wrong option or trouble with a file gets 2.

`-o` refuses any name that ends in `.night`, in capitals or not, even if there's no such file. It also refuses the script that's being read, or an exact copy of it, under any name. **Any other file is replaced without warning,** even a script, so give your scripts names that end in `.night`.

| Night | What happens |
|-|-|
| [icicle](nights/icicle.night) | Mabel ends in a 900-foot spiral, and Arthur as THE HUMAN ICICLE. |
| [fair-draw](nights/fair-draw.night) | Two rosettes, four thefts each, and A PERFECTLY FAIR DRAW. |
| [goodnight](nights/goodnight.night) | Edmund's "goodnight" is abridged to "go". |
| [heart](nights/heart.night) | Ida draws half a heart, and Otto says only `mirror`. |
| [loops](nights/loops.night) | A ring of somersaults, and the same 54 feet stolen all night. |

## Before dawn

Three options show the rest of the night. They work alone or together.

    tmp/main nights/icicle.night --at 10.30pm -o tmp/rosette.svg
    tmp/main nights/goodnight.night --finest -o tmp/goodnight.svg
    tmp/main nights/icicle.night --diary --at 1.40am

**`--at TIME`** shows the night as it stands then, under a moon. The turns that begin at or before that time count, each of them whole, though the whole script is still checked for mistakes. Write a time from 10 p.m. to 6 a.m. as `11pm`, `1.40am` or `"1:40 A.M."`. At six it's dawn.

**`--finest`** adds a small framed stage below the bill for each sleeper's finest hour, the earliest turn after which their share was greatest. A sleeper who never held any has no frame. It makes no difference to the diary.

**`--diary`** gives plain text in place of the poster, with a line for every turn. The third command above ends:

    1.20 a.m., line 14: Arthur asked for 0 ft and got 0 ft. Mabel, 540 ft. Arthur, 330 ft. Slack, 30 ft.
    1.40 a.m., line 15: Mabel asked for 60 ft and got 60 ft. Mabel, 600 ft. Arthur, 300 ft. Slack, 0 ft.
      Mabel took 30 ft from Arthur: part of a tuck.
    Finest hour: Mabel, 600 ft at 1.40 a.m.
    Finest hour: Arthur, 330 ft at 10.00 p.m.
    At 1.40 a.m.: Mabel, 600 ft. Arthur, 300 ft. Slack, 0 ft. In all, 900 ft, as at bedtime.

## Writing a night

    night "A Small Disagreement"    # optional
    sleepers Mabel and Arthur       # left and right, up to 100 characters each
    blanket 600 feet                # one stripe to a foot, up to 100000
    pace 30 minutes                 # optional: a turn takes 10 otherwise

    habit petal: tuck 40, kick left 60

    Arthur: roll 25, petal 6 times
    repeat 2 times
      Mabel: mutter "z"
    end
    until morning
      Mabel: coil left 60
      Arthur: snore
    end

A turn is a name, a colon and some movements with commas between them. The sleepers start back to back, each facing their own side of the poster, and the night runs from 10 p.m. to 6 a.m.

| Movement | What it lays out |
|-|-|
| `roll 20` | 20 feet, straight ahead. |
| `roll 20 left 90` | 20 feet that bend by 90 degrees, `left` or `right`. 360, the most, is a loop. |
| `coil left 300` | A spiral of 300 feet, ending at its centre. Coiling the same way again adds to it. |
| `tuck 40` | A petal of 40 feet, out and back. Tucks with kicks between them make a rosette. |
| `kick right 60` | Nothing, but turns the sleeper on the spot. |
| `mutter "mine"` | Joined-up letters, from a to z and spaces. A letter takes 25 to 89 feet. |
| `snore` | Nothing at all. |
| `mirror` | All of the other sleeper's latest turn, with left and right swapped. |

A `habit` names some movements, and may use earlier habits. Any movement or habit can be followed by `3 times`, up to 10,000 movements in a turn. Each letter or space in a mutter counts as one movement, so `mutter "goodnight"` is nine, even in a habit or when `mirror` copies it. Numbers are whole, and `feet`, `degrees` and `minutes` may be left out.

### Mirroring

    Ida: kick right 45, roll 106, roll 164 right 215, coil left 110
    Otto: mirror    # kick left 45, roll 106, roll 164 left 215, coil right 110

`mirror` swaps the side of every roll, coil and kick. Tucks and snores stay as they are, and muttered words still read properly. It copies what the other asked for, even if they got less or have been robbed since, and the copies count towards the 10,000 movements in a turn.

The latest turn is the one most recently taken, so in a repeat it may differ from round to round. If that turn had a `mirror`, what it stood for is swapped back. Mirroring a sleeper who hasn't yet taken a turn is a mistake.

## How sure we are

**Proved,** for every command:
- If the name after `-o` ends in `.night`, no file is read or written.
- Nothing is saved when a script is refused for a mistake, or because it would be saved over. That a save which fails leaves the old file whole is up to Stet's library.

**Proved,** for every script:
- Reading it comes to an end, and so does making its poster or diary. A mistake is blamed on a line that the script has, and every turn that's taken begins before six.

**Proved,** for every turn that's taken:
- Each `mirror` stands for the mirror images of all the movements in the other sleeper's latest turn, in order. It's refused if the other hasn't yet taken a turn.
- A mirror image swaps left and right, and asks for the same feet and degrees. A movement that doesn't turn is left as it is, and mirroring twice gives back the original.

**Proved,** for every night, at dawn or any earlier time:
- The slack and the two drawings always add up to the blanket's length.
- A movement uses the slack first, and gets all that it asks for or else the whole blanket. It robs nobody while the slack is enough, and takes only from the newest end of the other's drawing.
- What a movement gains goes into one new flourish of the shape asked for, which sets off the way that the sleeper faced. Their earlier flourishes are left alone.
- Just the turns that begin at or before that time count. The blanket is what all their movements come to, in order, and is the same one that the script would leave at dawn if its turns stopped there.
- Each of those turns is recorded, in order, with its time, the feet that its sleeper gained and the shares after it.
- A sleeper's finest hour is the earliest turn after which their share was greatest. Only a sleeper who never held any has none.
- One theft is recorded for each turn in which the other sleeper lost something, in order, and for no other turn. It has the right time, thief and feet, and lists just the flourishes that were lost or shortened. What a sleeper is said to have stolen, less what was stolen from them, is never more than they hold.
- The blanket is laid out as one chain with four links for each foot. It runs through the left drawing from its newest flourish, then the slack, and then the right drawing from its oldest. No flourishes are merged but coils.
- The fair draw is chosen for the bill just when the shares are equal and not nothing, and the icicle just when one sleeper alone has nothing. The statues, the shiver and the martyr follow their rules in NOTES.md too.
- The warmer sleeper's title is chosen by what took most of their blanket: coils, tucks, letters or rolls. A sleeper is given a cold pose just when they have less than the other.

**Where the proofs stop.** Those about the night begin with the turns as they've been read, and end before anything is written as SVG or as a diary. They don't say:
- that a repeat takes the right turns in each round
- how far a roll really bends or turns its sleeper, whether it's mirrored or not
- which way a robbed sleeper faces, or which way each link of a shape points
- that the command never panics, or how much time and memory it takes

**Only tested:**
- What a script's words mean, which line is the one at fault, and that a damaged script ends in a poster or an announcement. That a carriage return can't hide a turn in a comment. Habits are compared with a model that writes each one out, and repeats with one that steps through the night.
- That a night with `mirror` has the poster and the diary of that night written out by hand. Generated nights' turns and diaries are compared with a model that copies out the words, and so are one night's posters.
- Counting a turn's movements against the 10,000, with generated mutters in turns, habits and mirrors, and what the announcement says of them.
- The shapes and the turning, and that each link is a quarter of a foot.
- Reading the time after `--at`, which is tried for every minute of the day in 20 spellings.
- That the record reaches the small print and the diary, with the right times, names and goods, and that the diary has each turn's line and the feet that it asked for. Generated nights without letters are compared with a model that moves a foot at a time, and letters have examples.
- That a poster at an earlier time is that of the script cut short, but for its sky and its time. That each frame has the right caption, shows what `--at` does, and covers nothing.
- That the examples' posters without options stay the same, byte for byte.
- That the bill prints each name with its own title, and that each sleeper is drawn at their own end, with the whole blanket in view. NOTES.md has the one exception, for long runs of small tucks.
- That the first sleeper named lies on the left after nothing but tucks, kicks and snores, and whenever the two ends are at the same spot.
- That no line of type meets another or crosses the border, by the widths of Times for ASCII and a few other characters. A viewer that uses a wider font may differ.
- That a poster or a diary isn't saved over its script, which test/own_script.py tries for a poster through links and pipes. That a refusal has the right exit code and message, and that a wrong option or a script that can't be read saves nothing.
- That the SVG's blanket, and each frame's, is in one piece of the right length, which test/posters.py measures.
- The poster's size on opening and in a web page, which test/browser.py measures in Chromium alone.
- Time and memory. test/long_scripts.py runs scripts of up to about 1 MB, built to be costly. The fullest night takes about a second and 330 MB, or two seconds and 430 MB with `--finest`. Beyond that, memory grows with the script, by about 60 times its size in the worst case that we measured. A poster can reach about 40 MB, and three times that with its frames. Chromium took a minute and a half to show one of 108 MB.

**Checked at run time:** the indexes, sums and ranges that the compiler couldn't prove safe, which `stet review --guards` lists. One that failed would stop the command with exit code 101. No script is known to do that.

The code that reads a script and makes its poster or diary can't reach a clock, a file or a random number, which the compiler checks. That a script gives the same bytes twice is also tested.
