# A perfectly fair draw. Each is robbed of just as much as the other.
night "The Treaty of the Spare Room"
sleepers Ida and Otto
blanket 1028 feet
pace 15 minutes

habit petal: tuck 60, kick left 45

Ida: roll 34 right 45, kick left 22
Otto: roll 34 right 45, kick left 22

repeat 8 times
  Ida: petal
  Otto: petal
end

# The slack has gone. Each tries for a ninth petal, and the other takes it back.
repeat 2 times
  Ida: petal
  Otto: petal
  Otto: petal
  Ida: petal
end
