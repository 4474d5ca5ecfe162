import ./python { Python }

// Settles a step that's given "t", isn't given "a" or "b", and may be given "u".
fn settled(body: Str, unseen: Unseen = Unseen {}) -> Text {
  source = "def step(r):\n  {body.replace("\n", "\n  ")}\n"
  known: Map<Text, Knowledge> =
    Map.of_pairs([("t", :there), ("a", :absent), ("b", :absent), ("u", :unknown)])
  tests = rule_on(Python.read_functions(source, ["step"])[0].flow, unseen, known).settled
  var words = tests.found.map(field => "+{field}") + tests.not_found.map(field => "-{field}")
  if tests.refuses { words.push("refuses") }
  words.sorted().join(" ")
}

test "`in` is settled for a field that's there or absent" {
  operator = each("in", "not in")
  expect settled("for k in ('t', 'a', 'u'):\n  if k {operator} r: f()") == "+t -a"
}

test "a test of get's value, or a read under a quiet handler, is settled only by absence" {
  body = each(
    "if r.get(K): f()",
    "if r.get(K) is None: f()",
    "if r.get(K, 'x') == 'x': f()",
    "if isinstance(r.get(K), str): f()",
    "try: r[K]\nexcept KeyError: pass",
  )
  expect settled(body.replace("(K", "('a'").replace("[K", "['a'")) == "-a"
  expect settled(body.replace("(K", "('t'").replace("[K", "['t'")) == ""
}

test "a default and an excused crash aren't tests" {
  key = each("'a'", "'t'")
  expect settled("r.setdefault({key}, 1)") == ""
  expect settled("try:\n  float(r.get({key}))\n  'b' in r\nexcept TypeError: pass") == "-b"
}

test "what's known changes inside a step, by the branches that can run" {
  expect settled("if 't' in r: r['a'] = r.pop('t')\n'a' in r, 't' in r") == "+a +t -t"
  expect settled("if 'b' in r: r['a'] = r.pop('t')\n'a' in r, 't' in r") == "+t -a -b"
  expect settled("if 'u' in r: r['a'] = r.pop('t')\n'a' in r, 't' in r") == ""
  expect settled("r.setdefault('a', 1)\n'a' in r") == "+a"
  expect settled("try: r.setdefault('t', 1)\nexcept ValueError: pass\n't' in r") == "+t"
  expect settled("out = dict(r)\ndel r['t']\n't' in out") == "+t"
}

test "a test that can't run isn't settled" { expect settled("'a' in r and 't' in r") == "-a" }

test "a later turn of a loop can unsettle a test" {
  expect settled("while c:\n  if 'a' in r: r['b'] = 1\n  r['a'] = 1\n'b' in r") == ""
  expect settled("while c:\n  if 'a' in r: r['b'] = 1\n  if 'b' in r: r['a'] = 1") == "-a -b"
}

test "a missing field stays as it was" {
  expect settled("r['a'], r['u']\n'a' in r, 'u' in r, 't' in r") == "+t -a"
}

test "unseen keys unsettle the whole step" {
  body = "'a' in r, 't' in r\nr['b'] = r.pop('u')\n'b' in r, 'u' in r"
  expect settled(body, Unseen { adds: true }) == "+b +t"
  expect settled(body, Unseen { removes: true }) == "-a -u"
}

test "a step may be left with only branches that raise" {
  check = "if 'a' not in r and 'b' not in r: raise ValueError"
  expect settled(check) == "-a -b refuses"
  expect settled("if c:\n  {check}") == "-a -b"
  expect settled("try:\n  {check}\nexcept ValueError: pass") == "-a -b"
  expect settled("try:\n  {check}\nexcept TypeError: pass") == "-a -b refuses"
}
