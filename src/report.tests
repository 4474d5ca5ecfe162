import ./samples

fn as_text(findings: [Finding]) -> Text {
  finding_lines(findings).map(line => line.trim().replace("\"", "")).join(" ")
}

fn missing(columns: Str, bodies: [Str]) -> Text {
  as_text(missing_fields(samples.of(columns, bodies)))
}

test "a column, or a field that an earlier step guarantees, isn't missing" {
  expect missing("x", ["r['y'] = r.pop('x')", "r['x'] = r['y']", "f(r['x'], r.get('z'))"]) == ""
}

test "every step that needs a missing field is reported" {
  nowhere = "It isn't a column, and no other step is known to add it."
  expect missing("", ["r['x'] += 1", "if c: f(r['x'])"])
    == "a (step 1) needs x at line 1. {nowhere} b (step 2) needs x at line 3, on some branches. {nowhere}"
}

test "the report says why a field is missing" {
  expect missing("", ["f(r['x'])", "r['x'] = 1"]).ends_with("b (step 2) adds it, but too late.")
  expect missing("", ["if c: r['x'] = 1", "f(r['x'])"])
    .ends_with("a (step 1) adds it on only some branches.")
  expect missing("x", ["del r['x']", "f(r['x'])"]).ends_with("a (step 1) removes it.")
  expect missing("x", ["if c: del r['x']", "f(r['x'])"]).ends_with("a (step 1) may remove it.")
  expect missing("x", ["return \{}", "f(r['x'])"]).ends_with("a (step 1) removes it.")
  expect missing("", ["r[k] = 1", "f(r['x'])"])
    .ends_with("a (step 1) is uncertain, and might add it.")
}

test "two steps that each may add a field don't guarantee it" {
  expect missing("", ["if c: r['x'] = 1", "if not c: r['x'] = 1", "f(r['x'])"])
    .starts_with("c (step 3) needs x")
}

test "a step may drop a field that it needs itself" {
  expect missing("x", ["r['y'] = r.pop('x') + r['x']"])
    == "a (step 1) needs x at line 1, but may have dropped it by then."
}

test "an uncertain step lists the fields that it has to keep" {
  found = render(samples.of("x", ["r.pop(k)", "r['y'] = 1", "f(r['x'], r['y'])"]))
  expect found.problems == 0
  expect found.text.contains("check that it keeps what later steps need: \"x\"\n")
  expect found.text.ends_with("There may be more in the uncertain steps: a (step 1).\n")
}
