# The order of two replacements decides whether the Bear lives. Does the Mourner ever react?
player Ana (life 20)
  play: Furnace, Grave Seal, Mourner
  hand: Bolt, Bolt
player Ben (life 20)
  play: Bear, Buckler

choices
  Ana plays Bolt 1 targeting Bear
  Ben applies Buckler

  Ana plays Bolt 2 targeting Bear
  Ben applies Furnace
