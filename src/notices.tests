import ./march { around, joined }

const code_changed = "13 18:07 Your security code with Dad changed. Tap to learn more."
const carl_added = "13 18:08 Ann added Carl"

test "a notice isn't lost to one of another kind" {
  expect joined([around([code_changed]), around([carl_added])])
    == around([code_changed, carl_added])
}

test "two phones' wordings of one notice are one" {
  ann = around(["13 18:07 You added Carl"])
  expect joined([ann, around([carl_added])]) == ann
}
