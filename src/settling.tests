import ./samples

// Returns what's known of "x" after all the steps.
fn known(columns: Str, bodies: [Str]) -> Knowledge {
  sample = samples.collection(columns, bodies)
  order = sample.given_order()
  known_after(trace(sample, order), order, order.size, "x")
}

const rename = "if 'old' in r: r['x'] = r.pop('old')"

test "only the branches that can run add or remove a field" {
  expect known("old", [rename]) == :there
  expect known("", [rename]) == :absent
  expect known("", ["if c: r['old'] = 1", rename]) == :unknown
  expect known("x", ["if 'y' in r: return \{}"]) == :there
  expect known("x y", ["if 'y' in r: return \{}"]) == :absent
}

test "a missing field stays as it was" {
  need = each("r['x']", "r['x'] += 1", "assert 'x' in r", "if 'x' not in r: raise ValueError")
  expect known("", [need]) == :absent
  expect known("", ["if c: r['x'] = 1", need]) == :unknown
  expect known("", ["r['x'] = r['y']"]) == :there
}

test "unknown keys that may be added unsettle absence, until a later removal" {
  expect known("x", ["r[k] = 1"]) == :there
  expect known("x", ["r[k] = 1\ndel r['x']"]) == :unknown
  removal = each("del r['x']", "r.pop('x', 0)", "if 'x' in r: del r['x']", "return \{}")
  expect known("", ["r[k] = 1", removal]) == :absent
}

test "unknown keys that may be removed unsettle presence, until a later write" {
  expect known("", ["del r[k]"]) == :absent
  expect known("", ["del r[k]\nr['x'] = 1"]) == :presumed
  expect known("x", ["del r[k]", each("r['x']", "assert 'x' in r", "if c: r['x'] = 1")])
    == :presumed
  expect known("x", ["del r[k]", each("r['x'] = 1", "r['x'] += 1", "r.setdefault('x')")]) == :there
}

test "unknown keys on a branch that's ruled out unsettle nothing" {
  expect known("y", ["if 'y' not in r: r.update(f())"]) == :absent
  expect known("x", ["if 'y' in r: del r[k]"]) == :there
  expect known("y", ["if 'y' in r: r.update(f())"]) == :unknown
  expect known("old", ["if 'y' in r: del r[k]\n{rename}"]) == :there
  expect known("", ["for k in 'y', 'z':\n  if k not in r: r[f()] = 1"]) == :unknown
}

test "but they can't be ruled out by a test that they unsettle" {
  expect known("", [each("if 'y' in r: r.update(f())", "if 'y' in r: f(r)")]) == :unknown
  expect known("x", ["if 'x' not in r: del r[k]"]) == :presumed
}

test "a clear that's taken for a refill unsettles presence, whichever return is ruled out" {
  body = "for k in r: r[k] = 1\nif 'y' in r: return\nr.clear()\nreturn dict(r)"
  expect known("x", [body]) == :presumed
}

test "an unknown key may turn up in the middle of a step" {
  body = "r.pop('x', 0)\nr[k] = 1\nif 'x' in r: del r['x']\nelse: r['x'] = 1"
  expect known("", [body]) == :presumed
  expect known("x", ["del r['x']\nr[k] = 1\ndel r['x']"]) == :presumed
}

test "the tests of a step that refuses every record go both ways for later steps" {
  check = each("if 'a' not in r and 'b' not in r: raise ValueError", "assert 'a' in r")
  expect known("", ["{check}\nr['x'] = 1"]) == :there
  expect known("old", ["{rename}\n{check}"]) == :unknown
  expect known("x", ["{check}\ndel r[k]"]) == :presumed
}
