# One combination can be repeated at will, and another can't be stopped.
player Ana (life 20)
  play: Altar, Phoenix, Jealous Idol
  hand: Salve
player Ben (life 20)
  play: Jealous Idol

choices
  Ana uses Altar sacrificing Phoenix targeting Ben
  Ana plays Salve (ability 1)
