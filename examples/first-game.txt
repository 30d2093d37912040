# Two cards react to one death. Does the Phoenix come back?
card Phoenix (creature, health 1)
  when this dies: return this to play
card Carrion Crow (creature, health 1)
  when another creature dies: you may exile it
card Bolt (spell)
  action: deal 3 damage to target creature or player

player Ana (life 20)
  play: Phoenix
  hand: Bolt
player Ben (life 20)
  play: Carrion Crow

choices
  Ana plays Bolt targeting Phoenix
  Ben accepts Carrion Crow
