# Arthur makes a modest rosette. Mabel turns over, and goes on turning over.
night "A Hard Frost in Tooting"
sleepers Mabel and Arthur
blanket 900 feet
pace 20 minutes

habit petal: tuck 50, kick left 60
habit turnover: coil left 60

Arthur: roll 30, petal 6 times
Mabel: coil left 300

until morning
  Arthur: snore
  Mabel: turnover
end
