fn learned(pairs: [(Str, Str)]) -> Nicknames {
  var nicknames = Nicknames.new(Set.of(pairs.map(((_, base)) => copy base)))
  for (incoming, base) in pairs { nicknames.learn(incoming, base) }
  nicknames
}

test "the most shared messages decide" {
  nicknames =
    learned([("Rob", "Ann"), ("Rob", "Bob"), ("Rob", "Bob"), ("Annie", "Ann"), ("Annie", "Ann")])
  expect nicknames.in_base("Rob", "b.txt") == "Bob"
    and not nicknames.relation("Rob", "Ann").may_be_same
  expect nicknames.differences() == [("Rob", "Bob"), ("Annie", "Ann")]
}

test "one person's Mum isn't another's" {
  nicknames = learned([("Sarah", "Mum")])
  expect not nicknames.relation("Mum", "Mum").is_same
  expect nicknames.in_base("Mum", "b.txt") == "Mum (in b.txt)"
}

test "someone who was silent keeps their nickname, and may be anyone" {
  nicknames = learned([("Sarah", "Mum")])
  expect nicknames.in_base("Gran", "b.txt") == "Gran" and nicknames.relation("Gran", "Gran").is_same
  expect nicknames.relation("Gran", "Jo").may_be_same
    and not nicknames.relation("Gran", "Jo").is_same
}

test "an old number and a new one can both be one person" {
  nicknames = learned([("Bob", "+44"), ("Bob", "Rob"), ("Bob", "Rob")])
  expect nicknames.relation("Bob", "+44").is_same and nicknames.relation("Bob", "Rob").is_same
}

test "one chance match doesn't make two people one" {
  nicknames = learned([("Rob", "Ann"), ("Rob", "Bob"), ("Annie", "Ann"), ("Rob", "Bob")])
  expect not nicknames.relation("Rob", "Ann").may_be_same
    and nicknames.relation("Annie", "Ann").is_same
}

// Rob and Annie have shared messages with Bob and Ann, and a number shows that +123 is Carl.
fn relation_of(incoming: Str, base: Str) -> Relation {
  var nicknames = Nicknames.new(Set(), Map.of_pairs([("+123", "Carl")]))
  nicknames.learn("Rob", "Bob")
  nicknames.learn("Annie", "Ann")
  nicknames.relation(incoming, base)
}

test relation_of {
  "Rob", "Bob"   => :matched
  "+123", "Carl" => :matched
  "Carl", "Carl" => :matched
  "Gran", "Gran" => :namesakes
  "Gran", "Jo"   => :strangers
  "Rob", "Jo"    => :one_known
  "Bob", "Bob"   => :one_known
  "Rob", "Ann"   => :different
  "+123", "Ann"  => :different
  "Rob", "Carl"  => :different
}
