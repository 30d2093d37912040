# Unlike the Phoenix, the Revenant only comes back once. The Well and the Key make endless mana.
player Ana (life 20)
  play: Altar, Revenant, Well, Key
player Ben (life 20)

choices
  Ana uses Altar sacrificing Revenant targeting Ben
  Ana uses Altar sacrificing Revenant targeting Ben
  Ana uses Well
  Ana uses Key targeting Well
