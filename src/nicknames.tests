fn learned(pairs: [(Str, Str)]) -> Nicknames {
  var nicknames = Nicknames.new(Set.of(pairs.map(((_, base)) => copy base)))
  for (incoming, base) in pairs { nicknames.learn(incoming, base) }
  nicknames
}

test "the most shared messages decide" {
  nicknames =
    learned([("Rob", "Ann"), ("Rob", "Bob"), ("Rob", "Bob"), ("Annie", "Ann"), ("Annie", "Ann")])
  expect nicknames.in_base("Rob", "b.txt") == "Bob" and not nicknames.may_be_same("Rob", "Ann")
  expect nicknames.differences() == [("Rob", "Bob"), ("Annie", "Ann")]
}

test "one person's Mum isn't another's" {
  nicknames = learned([("Sarah", "Mum")])
  expect not nicknames.are_same("Mum", "Mum")
  expect nicknames.in_base("Mum", "b.txt") == "Mum (in b.txt)"
}

test "someone who was silent keeps their nickname, and may be anyone" {
  nicknames = learned([("Sarah", "Mum")])
  expect nicknames.in_base("Gran", "b.txt") == "Gran" and nicknames.are_same("Gran", "Gran")
  expect nicknames.may_be_same("Gran", "Jo") and not nicknames.are_same("Gran", "Jo")
}

test "an old number and a new one can both be one person" {
  nicknames = learned([("Bob", "+44"), ("Bob", "Rob"), ("Bob", "Rob")])
  expect nicknames.are_same("Bob", "+44") and nicknames.are_same("Bob", "Rob")
}

test "one chance match doesn't make two people one" {
  nicknames = learned([("Rob", "Ann"), ("Rob", "Bob"), ("Annie", "Ann"), ("Rob", "Bob")])
  expect not nicknames.may_be_same("Rob", "Ann") and nicknames.are_same("Annie", "Ann")
}
