# The Ward only stops one of two Bolts in a chain, and is ready again for the next.
player Ana (life 20)
  hand: Bolt, Bolt, Bolt
player Ben (life 20)
  play: Ward

choices
  Ana plays Bolt 1 targeting Ben
  Ana responds with Bolt 2 targeting Ben
  Ana plays Bolt 3 targeting Ben
