import ./march { joined, opening }

test "a number that's silent in the overlap is one person, and a silent Gran isn't" {
  ann = ["12 10:00 +1 (555) 010-0199: Hello all", "12 10:01 Gran: Hello dear"] + opening
  bob = opening + [
    "14 10:00 {each("+1 555-010-0199", "+1 (555) 010-0199")}: Hello again",
    "14 10:01 Gran: Morning",
  ]
  expect joined([ann, bob])
    == ann + ["14 10:00 +1 (555) 010-0199: Hello again", "14 10:01 Gran (in bob.txt): Morning"]
}
