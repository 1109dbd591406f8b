# Edmund says goodnight. Constance needs the blanket, and takes the newest letters first.
night "A Fond Remark, Abridged"
sleepers Constance and Edmund
blanket 628 feet
pace 45 minutes

Edmund: mutter "goodnight"

repeat 7 times
  Constance: coil left 70
end
