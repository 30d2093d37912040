import ./samples { expect_rulings }

// Ana, who has 2 mana counters, uses the first of a Wand's abilities. Ben has a Bear in play.
fn wand_game(abilities: [Str], condition: Str = "3 charge counters") -> Text {
  """
    card Bear (creature, health 9)
    card Wand (relic)
      {abilities.join("\n  ")}
    player Ana (life 9, 2 mana counters)
      play: Wand ({condition})
    player Ben (life 9)
      play: Bear
    choices
      Ana uses Wand (ability 1)
    """
}

test "the final table lists counters last, alphabetically and in lower case" {
  condition = "1000 Zeal counter, an ÉLAN counters, tapped, 2 damage counters, 1 +1/+1 counters"
  _ = expect_rulings(wand_game(["action: tap each creature"], condition), [
    "Ana (life 9, 2 mana counters)\n",
    "Wand (tapped, 1 +1/+1 counter, 2 damage counters, 1000 zeal counters, 1 élan counter)\n",
    "Ben (life 9)\n",
  ])
}

test "a card that moves loses its counters, even if it comes back" {
  (effects, pile) = each(
    ("destroy this", "discard"),
    ("return this to hand", "hand"),
    ("exile this; return this to play", "play"),
  )
  _ = expect_rulings(wand_game(["action: {effects}"]), ["{pile}: Wand\n"])
}
