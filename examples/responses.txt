# The Bear is back in play when the Bolt resolves. Is it hit?
player Ana (life 20)
  hand: Bolt, Deny
player Ben (life 20)
  play: Bear
  hand: Blink, Deny

choices
  Ana plays Bolt targeting Bear
  Ben responds with Blink targeting Bear
  Ana responds with Deny 1 targeting Blink
  Ben responds with Deny 2 targeting Deny 1
