import ./samples

fn behind_x(body: Str) -> Text {
  Deciders.of(samples.of("", [body]).steps[0]).behind("x").sorted().join(" ")
}

test "each new name hangs on its own old one" {
  expect behind_x(
    "for old, new in ('a', 'w'), ('b', 'x'), ('c', 'y'):\n  if old in r: r[new] = r.pop(old)"
  ) == "b"
  expect behind_x("if r.get('a'): f(r.get('x'))\nr['x'] = 1") == ""
}

test "a test may decide a later test" {
  expect behind_x("if 'a' in r: r['b'] = 1\nif 'b' in r and 'c' in r: r['x'] = 1") == "a b c"
}

test "a branch that may not come back, or changes a whole dictionary, decides everything" {
  branch =
    each("return", "raise ValueError", "r.clear()", "r[k] = 1", "del r[k]", "\n  while True: pass")
  expect behind_x("if 'a' in r: {branch}\nr['x'] = 1") == "a"
}
