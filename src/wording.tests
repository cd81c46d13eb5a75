fn alike(a: Str, b: Str) -> Int { likeness(profile(a), profile(b)) }

test "a softened question is much more alike than another question" {
  question = "Do you encrypt all customer data at rest?"
  expect alike(question, "Is customer data encrypted at rest, where practical?") >= 70
  expect alike(question, "Do you have a canteen at all?") <= 30
}

test "case, punctuation and order don't matter, and numbers do" {
  expect alike("Name the SITES.", "the site: name") == 100
  expect alike("limit 10000000", "limit 1000000") == 50
  expect alike("", "") == 0 and alike("?", "?") == 0
}

test "compares text that has no spaces" {
  expect alike("是否加密所有客户数据", "是否加密部分客户数据") == 80
}

test "likeness is the same both ways" (a: Text, b: Text) { expect alike(a, b) == alike(b, a) }
