# The Great Blanket Act

A drawing language with two sleepers for pens and one blanket for ink. You write a night's sleep, and the command writes the dawn as an SVG circus poster. Once the slack is gone, whatever one sleeper draws is pulled out of the other's drawing, newest flourish first.

    stet build
    tmp/main nights/icicle.night -o tmp/icicle.svg

Open the poster in a browser. With no script named, the command reads standard input, and with no `-o` it prints. A mistake in the script gets an announcement and exit code 1. A wrong option or trouble with a file gets 2.

| Night | What happens |
|-|-|
| [icicle](nights/icicle.night) | Mabel ends in a 900-foot spiral, and Arthur as THE HUMAN ICICLE. |
| [fair-draw](nights/fair-draw.night) | Two rosettes, four thefts each, and A PERFECTLY FAIR DRAW. |
| [goodnight](nights/goodnight.night) | Edmund's "goodnight" is abridged to "go". |
| [loops](nights/loops.night) | A ring of somersaults, and the same 54 feet stolen all night. |

## Writing a night

    night "A Small Disagreement"    # optional
    sleepers Mabel and Arthur       # left and right, up to 100 characters each
    blanket 600 feet                # one stripe to a foot, up to 100000
    pace 30 minutes                 # optional: a turn takes 10 otherwise

    habit petal: tuck 40, kick left 60

    Arthur: roll 25, petal 6 times
    repeat 2 times
      Mabel: mutter "z"
    end
    until morning
      Mabel: coil left 60
      Arthur: snore
    end

A turn is a name, a colon and some movements with commas between them. The sleepers start back to back, each facing their own side of the poster, and the night runs from 10 p.m. to 6 a.m.

| Movement | What it lays out |
|-|-|
| `roll 20` | 20 feet, straight ahead. |
| `roll 20 left 90` | 20 feet that bend by 90 degrees, `left` or `right`. 360, the most, is a loop. |
| `coil left 300` | A spiral of 300 feet, ending at its centre. Coiling the same way again adds to it. |
| `tuck 40` | A petal of 40 feet, out and back. Tucks with kicks between them make a rosette. |
| `kick right 60` | Nothing, but turns the sleeper on the spot. |
| `mutter "mine"` | Joined-up letters, from a to z and spaces. A letter takes 25 to 89 feet. |
| `snore` | Nothing at all. |

A `habit` names some movements, and may use earlier habits. Any movement or habit can be followed by `3 times`, up to 10,000 movements in a turn. Numbers are whole, and `feet`, `degrees` and `minutes` may be left out.

## How sure we are

**Proved,** for every night that's performed:
- The slack and the two drawings always add up to the blanket's length.
- A movement uses the slack first, and gets all that it asks for or else the whole blanket. It robs nobody while the slack is enough, takes only from the newest end of the other's drawing, and leaves the mover's earlier flourishes alone.
- A turn counts as a theft just when the other sleeper lost something, and for just the feet that they lost.
- The blanket is laid out as one chain with four links for each foot of its length.
- The fair draw is chosen for the bill just when the shares are equal and not nothing, and the icicle just when one sleeper alone has nothing.

**Only tested:** reading a script and naming the line at fault; the shapes, and that each link is a quarter of a foot; that every theft and the right names reach the page; and that the SVG's blanket is in one piece of the right length.

The code that makes the poster can't reach a clock, a file or a random number, which the compiler checks. That a script gives the same bytes twice is also tested.
