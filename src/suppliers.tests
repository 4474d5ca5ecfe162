import ./samples

fn supplies_x(columns: Str, bodies: [Str]) -> Bool {
  may_supply(samples.collection(columns, bodies), ["x"])
}

const from_a = "if 'a' in r: r['x'] = r.pop('a')"

test "a step supplies what it would add if it ran elsewhere" {
  expect supplies_x("b", [from_a, "if 'b' in r: r['a'] = 1"])
  expect supplies_x("a", [each("del r['a']", "del r[k]", "return \{}"), from_a])
  expect supplies_x("a", ["if 'a' not in r: r['x'] = 1", "del r['a']"])
  expect supplies_x("a b", ["if 'b' in r: del r[k]\n{from_a}", "del r['b']"])
}

test "it doesn't if no order would make that sure" {
  expect not supplies_x("", [
    from_a,
    each("if 'b' in r: r['a'] = 1", "if c: r['a'] = 1", "r[k] = 1"),
  ])
  expect not supplies_x("a", [each("if r.get('a'): r['x'] = 1", "if 'a' in r and c: r['x'] = 1")])
}

test "a step can't prepare its own way" {
  expect not supplies_x("", ["{from_a}\nr['a'] = 1"])
  expect not supplies_x("", ["{from_a}\nr['b'] = 1", "if 'b' in r: r['a'] = 1"])
}

test "a supplier with too many cases to try is still found" {
  each_key = "for k in 'a', 'b', 'c', 'd', 'e', 'f', 'g', 'h', 'i', 'j', 'k', 'l':\n "
  expect supplies_x("", ["{each_key} if k not in r: return\nr['x'] = 1", "{each_key} r[k] = 1"])
}
