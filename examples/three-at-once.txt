# Three cards react to one death. Does the Phoenix come back?
player Ana (life 20)
  play: Phoenix
  hand: Bolt
player Ben (life 20)
  play: Mourner, Carrion Crow

choices
  Ana plays Bolt targeting Phoenix
  Ben orders Carrion Crow, Mourner
  Ben aims Mourner at Ana
  Ben accepts Carrion Crow
