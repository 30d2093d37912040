# The cards that the other examples use.

card Bear (creature, health 2)

card Phoenix (creature, health 1)
  when this dies: return this to play

card Revenant (creature, health 1)
  when this with no ash counters dies: return this to play; put an ash counter on this

card Mourner (creature, health 1)
  when another creature dies: target player loses 1 life; gain 1 life

card Carrion Crow (creature, health 1)
  when another creature dies: you may exile it

card Altar (relic)
  action (sacrifice a creature): deal 1 damage to target player

card Grave Seal (relic)
  if a creature would die: exile it instead

card Furnace (relic)
  if a creature or player would take damage: deal twice that much damage to it instead

card Buckler (relic)
  if a friendly creature would take damage: deal that much minus 3 damage to it instead

card Ward (relic)
  if you would take damage (once each chain): nothing happens instead

card Jealous Idol (relic)
  when an opponent gains life: gain that much life

card Well (relic)
  action (tap this): put 2 mana counters on you

card Key (relic)
  action (remove a mana counter from you): untap target relic

card Bolt (spell)
  action: deal 3 damage to target creature or player

card Blink (spell)
  action: exile target friendly creature; return it to play

card Deny (spell)
  action: cancel target spell

card Salve (spell)
  action: gain 2 life
  action: heal 2 damage from target creature
