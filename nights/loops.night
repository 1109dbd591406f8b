# Two restless sleepers, and no end to the pilfering.
night "Looping the Loop"
sleepers Aunt Maud and The Colonel
blanket 1000 feet
pace 20 minutes

habit somersault: roll 16 right 30, roll 30 left 360
habit frill: tuck 54, kick left 60

The Colonel: roll 18, kick left 90, roll 8 right 15, roll 30 left 360, somersault 11 times
Aunt Maud: roll 24, kick left 30, frill 6 times
The Colonel: roll 14 right 110, roll 22

until morning
  Aunt Maud: frill
  The Colonel: coil right 54
end
