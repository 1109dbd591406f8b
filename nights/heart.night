# Ida draws half a heart, and Otto agrees with all of it.
night "An Entente in Eastbourne"
sleepers Ida and Otto
blanket 760 feet  # Any slack would lie between the two halves.

Ida: kick right 45, roll 106, roll 164 right 215, coil left 110
Otto: mirror
