import ./helpers/scripts { chat }

test "a message can't stand for two" {
  (base, incoming) = (chat("0 A ok"), chat("0 A ok, 0 A ok"))
  var pairing = Pairing.new(base, incoming)
  pairing.pair(0, 0)
  expect not pairing.can_pair(1, 0) and pairing.size() == 1
}

fn can_pair(base: Str, incoming: Str) -> Bool {
  (base_messages, incoming_messages) = (chat(base), chat(incoming))
  Pairing.new(base_messages, incoming_messages).can_pair(0, 0)
}

test can_pair {
  "0 A ok", "0 A ok"                             => true
  "0 A ok", "0 A OK"                             => false
  "0 A #", "0 A #a.jpg the beach"                => true
  "0 A #a.jpg the beach", "0 A #b.jpg the beach" => true
  "0 A #a.jpg the beach", "0 A #a.jpg the pier"  => false
  "0 A #a.jpg the beach", "0 A the beach"        => false
  "0 - You added Bob", "0 - Mum added Robert"    => true
}
