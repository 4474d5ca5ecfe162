import ./samples

fn as_text(findings: [Finding]) -> Text {
  finding_lines(findings).map(line => line.trim().replace("\"", "")).join(" ")
}

fn missing(columns: Str, bodies: [Str]) -> Text {
  sample = samples.of(columns, bodies)
  as_text(missing_fields(sample, sample))
}

test "a column, or a field that an earlier step guarantees, isn't missing" {
  expect missing("x", ["r['y'] = r.pop('x')", "r['x'] = r['y']", "f(r['x'], r.get('z'))"]) == ""
}

test "every step that needs a missing field is reported" {
  nowhere = "It isn't a column, and no other step is known to add it."
  expect missing("", ["r['x'] += 1", "if c: f(r['x'])"])
    == "a (step 1) needs x at line 1. {nowhere} b (step 2) needs x at line 3, on some branches. {nowhere}"
}

test "the report says why a field is missing" {
  expect missing("", ["f(r['x'])", "r['x'] = 1"]).ends_with("b (step 2) adds it, but too late.")
  expect missing("", ["if c: r['x'] = 1", "f(r['x'])"])
    .ends_with("a (step 1) adds it on only some branches.")
  expect missing("x", ["del r['x']", "f(r['x'])"]).ends_with("a (step 1) removes it.")
  expect missing("x", ["if c: del r['x']", "f(r['x'])"]).ends_with("a (step 1) may remove it.")
  expect missing("x", ["return \{}", "f(r['x'])"]).ends_with("a (step 1) removes it.")
  expect missing("", ["r[k] = 1", "f(r['x'])"])
    .ends_with("a (step 1) is uncertain, and might add it.")
}

test "two steps that each may add a field don't guarantee it" {
  expect missing("", ["if c: r['x'] = 1", "if not c: r['x'] = 1", "f(r['x'])"])
    .starts_with("c (step 3) needs x")
}

test "a step may drop a field that it needs itself" {
  expect missing("x", ["r['y'] = r.pop('x') + r['x']"])
    == "a (step 1) needs x at line 1, but may have dropped it by then."
}

test "an uncertain step lists the fields that it has to keep" {
  found = render(samples.of("x", ["r.pop(k)", "r['y'] = 1", "f(r['x'], r['y'])"]))
  expect found.problems == 0
  expect found.text.contains("check that it keeps what later steps need: \"x\"\n")
  expect found.text.ends_with("There may be more in the uncertain steps: a (step 1).\n")
}

fn overwritten(columns: Str, bodies: [Str]) -> Text {
  as_text(overwritten_values(samples.of(columns, bodies)))
}

test "a column or a step's value may be overwritten unread" {
  expect overwritten("x", ["r['x'] = 1"])
    == "a (step 1) overwrites x at line 1. Nothing has read the collection's own value."
  expect overwritten("", ["r['x'] = 1", "f('x' in r)", "r['x'] = 2"])
    == "c (step 3) overwrites x at line 3. Nothing has read what a (step 1) wrote at line 1."
  expect overwritten("", ["r['x'] = 1\nr['x'] = 2"])
    == "a (step 1) overwrites x at line 3. Nothing has read what a (step 1) wrote at line 2."
  expect overwritten("", ["r.setdefault('x', 0)", "r['x'] = 2"]).contains("what a (step 1) wrote")
  expect overwritten("x", ["if c: r['x'] = 1", "r['x'] = 2"]).count("overwrites") == 2
  expect overwritten("x", ["r.setdefault('x', 0)", "r['x'] = 2"]).count("overwrites") == 1
  expect overwritten("x", ["if 'x' in r:\n  r['x'] = 1"])
    .starts_with("a (step 1) overwrites x at line 3")
}

test "a value that something may read isn't reported" {
  between = each("f(r['x'])", "if c: f(r.get('x'))", "print(r)", "del r['x']")
  expect overwritten("", ["r['x'] = 1", between, "r['x'] = 2"]) == ""
  expect overwritten("", ["r['x'] = 1\n{between}\nr['x'] = 2"]) == ""
  expect overwritten("", ["r['x'] = 1\n{between}", "r['x'] = 2"]) == ""
}

test "nor is one that's cleaned, corrected or dropped" {
  later =
    each("r['x'] = r['x'].strip()", "if c: r['x'] = 2", "r.setdefault('x', 2)", "r.pop('x', 0)")
  expect overwritten("x", [later]) == ""
  expect overwritten("", ["r['x'] = 1\n{later}"]) == ""
}

test "a field that's never there isn't cleaned, so it can't be overwritten" {
  expect overwritten("", ["if 'x' in r: r['x'] += 1", "r['x'] = 2"]) == ""
}

test "a value that's never written isn't overwritten" {
  expect overwritten("x", ["f(r['x'])", "r.setdefault('x', 0)\nr['x'] = 1"]) == ""
  expect overwritten("x", ["f(r['x'])", "return \{'x': 0, **r}", "r['x'] = 1"]) == ""
  expect overwritten("", ["if 'x' in r: r['x'] = 0\nr['x'] = 1"]) == ""
}

test "a step may overwrite its own value by a merge or a new record, or before removing it" {
  later = each(
    "new = \{}; new['x'] = 2; r.update(new)",
    "return \{'x': 2}",
    "r['x'] = 2; r['y'] = r.pop('x')",
  )
  expect overwritten("", ["r['x'] = 1\n{later}"])
    == "a (step 1) overwrites x at line 3. Nothing has read what a (step 1) wrote at line 2."
}

test "a field that's missing doesn't hide a later overwrite" {
  expect overwritten("", ["f(r['x'])", "r['x'] = 1", "r['x'] = 2"]).starts_with("c (step 3)")
}

fn misspelled(columns: Str, bodies: [Str]) -> Text {
  as_text(likely_misspellings(samples.of(columns, bodies)))
}

test "a field that nothing supplies is matched with the closest that something does" {
  expect misspelled("collectors collector", ["f(r['colector'])"])
    == "a (step 1) looks for colector at line 1, which nothing supplies. It's spelled like the column collector."
  use = each(
    "f(r['pais'])",
    "f(r.get('pais'))",
    "r.pop('pais', 0)",
    "r['pais'] += 1",
    "f('pais' in r)",
  )
  expect misspelled("País", [use]).ends_with("It's spelled like the column País.")
  expect misspelled("", ["r['genus'] = 1", "f(r['gneus'])"])
    == "b (step 2) looks for gneus at line 2, which nothing supplies. It's spelled like genus, which a (step 1) adds."
  expect misspelled("genus", ["r['genus'] = r['gneus']"]).ends_with("the column genus.")
}

test "a new field that nothing uses may be meant for an old one" {
  expect misspelled("locality", ["r['localty'] = r['locality'].strip()"])
    == "a (step 1) adds localty at line 1, which no other step uses. It's spelled like the column locality."
  expect misspelled("", ["r['genus'] = 1", "r['Genus'] = 1"]).count("It's spelled like") == 1
}

test "names that differ on purpose are left alone" {
  expect misspelled("day", ["f(r['dam'])"]) == ""
  expect misspelled("collector1", ["f(r['collector2'])"]) == ""
  expect misspelled("minimumDepth", ["r['maximumDepth'] = r['minimumDepth']"]) == ""
  expect misspelled("Country", ["r['country'] = r.pop('Country')"]) == ""
  expect misspelled("country", ["f(r.get('Country') or r.get('country'))"]) == ""
  expect misspelled("", ["r.update(latitude=1, altitude=2)"]) == ""
  expect misspelled("name", ["r['_name'] = 1\ndel r['_name']"]) == ""
  expect misspelled("#", ["f(r['%'])"]) == ""
}

fn proposal(columns: Str, bodies: [Str]) -> Text {
  sample = samples.of(columns, bodies)
  propose(sample, sample).text()
}

test "an order that works is left alone" { expect proposal("x", ["f(r['x'])", "r['x'] = 1"]) == "" }

test "a proposal marks the steps that moved" {
  expect proposal("", ["pass", "f(r['x'])", "f(r['x'])", "r['x'] = 1"])
    == "\nProposed order\n  a\n  d  # moved from step 4\n  b\n  c\n"
}

test "a proposal warns of what else it may change" {
  expect proposal("n", ["r['n'] += r['x']", "r['x'] = r['n']"])
    .ends_with("Check before you use it\n  b now runs before a, and both use \"n\".\n")
  expect proposal("", ["f(r['x'])", "r['x'] = r[k]"])
    .ends_with("b now runs before a, and b is uncertain.\n")
}

test "nothing is proposed unless it meets every requirement" {
  expect proposal("", ["f(r['x'], r['y'])", "r['x'] = 1"])
    == "\nNo order is proposed\n  No column or step guarantees \"y\".\n"
  expect proposal("x", ["del r['x']", "del r['x']"]).contains("contradict each other")
}

test "an uncertain step doesn't hide an overwrite, but is named as a possible reader" {
  between = each("f(r[k])", "f(r)", "for k, v in r.items(): r[k] = v.strip()")
  expect overwritten("x", [between, "r['x'] = 2"])
    .ends_with("own value. a (step 1) is uncertain, and might read it.")
  expect overwritten("", ["r['x'] = 1\nf(r[k])\nr['x'] = 2"]).ends_with("might read it.")
  expect not overwritten("", [between, "r['x'] = 1", "r['x'] = 2"]).contains("uncertain")
}

test "asking for the record's type or size doesn't read its values" {
  question = each("assert isinstance(r, dict)", "f(len(r))", "f(bool(r))")
  expect overwritten("x", [question, "r['x'] = 2"]).ends_with("the collection's own value.")
}

test "an overwrite's line is that of a value that's handed on" {
  expect overwritten("x", ["trial = dict(r)\ntrial['x'] = 1\nr['x'] = 2"])
    .starts_with("a (step 1) overwrites x at line 4.")
  expect overwritten("", ["r['x'] = 1\ntrial = dict(r)\ntrial['x'] = 2\ndel r['x']"]) == ""
}

test "a misspelling names the uncertain step that might supply the field" {
  expect misspelled("Genus", ["return \{k.lower(): v for k, v in r.items()}", "f(r.get('genus'))"])
    .ends_with("the column Genus. a (step 1) is uncertain, and might add it.")
}

fn findings(bodies: [Str]) -> List<Finding> {
  sample = samples.of("genus", bodies)
  missing_fields(sample, sample) + likely_misspellings(sample) + overwritten_values(sample)
}

test "a finding names an uncertain step whose key could make the finding go away" {
  uncertain = each("r[K] = r['genus']", "f(r.get(K))")
  other = each("f(r['gneus'])", "f(r.get('gneus'))", "r['gneus'] = r['genus']", "r['genus'] = 'x'")
  for finding in findings([other, "pass"]) + findings(["pass", other]) {
    expect not as_text([finding]).contains("uncertain")
  }

  // It stands on both sides of the other step, and its key is then spelled out as each field.
  around = uncertain.replace("K", "k")
  for finding in findings([around, other, around]) {
    if not finding.summary.starts_with("b (step 2)") { continue }
    may_go_away = ["'genus'", "'gneus'"].any(key => {
      known = uncertain.replace("K", key)
      findings([known, other, known])
        .all(left => left.summary.cut_text(" at line").0 != finding.summary.cut_text(" at line").0)
    })

    if may_go_away {
      expect as_text([finding]).contains("is uncertain, and might")
    }
  }
}

// Returns one section of the report that --this-collection gives.
fn part(title: Str, columns: Str, bodies: [Str]) -> Text {
  text = render(samples.collection(columns, bodies)).text
  (_, some(rest)) = text.cut_text("\n{title}\n") else return ""
  rest.cut_text("\n\n").0.lines().map(line => line.trim().replace("\"", "")).join(" ")
}

test "what was settled is listed in the order that the step names it" {
  body = "r['w'] = r.get('v')\nif 'x' in r and 'y' not in r and 'v' in r: r['z'] = r['y'] = 1"
  expect part("Settled by this collection", "x v", [body, "r['x']"])
    == "a (step 1) finds v, x. a (step 1) doesn't find y. a (step 1) is sure to add y, z."
  expect part("Settled by this collection", "x", ["if 'x' in r: r['x'] += 1"])
    == "a (step 1) finds x."
  expect not render(samples.collection("x", ["if r.get('x'): f()"])).text.contains("Settled")
}

test "a step may add a missing field only on a branch that's ruled out" {
  adder = "if 'y' in r: r['x'] = 1"
  would = "would add it, but on a branch that this collection doesn't take."
  expect part("Missing fields", "", [adder, "r['x']"]).ends_with(". a (step 1) {would}")
  expect part("Missing fields", "", ["r['x']", adder]).ends_with(". b (step 2) {would}")
  expect part("Missing fields", "", ["{adder}\nr['x']"]).ends_with(". a (step 1) {would}")
  expect part("Missing fields", "y", ["r['x']", adder, "f('x' in r); r['x'] = 1"])
    .ends_with("b (step 2) adds it, but too late. c (step 3) adds it, but too late.")
}

const either = "if 'x' not in r and 'y' not in r: raise ValueError"

test "a step that refuses every record is one problem, unless it lacks a field" {
  ruled_out = each("r['z']", "assert 'z' in r", "r['v'] = 1")
  expect render(samples.collection("v", ["{either}\n{ruled_out}"])).problems == 1
  expect part("Missing fields", "v", ["{either}\n{ruled_out}", "r['w']"])
    .starts_with("a (step 1) refuses every record. b (step 2) needs w")
  expect part("Missing fields", "", ["r['z']\n{either}"])
    == "a (step 1) needs z at line 2. It isn't a column, and no other step is known to add it."
}

test "a check for single fields reports each, as it does without the option" {
  check = each(
    "for k in ('x', 'y'):\n  if k not in r: raise ValueError",
    "assert 'x' in r and 'y' in r",
    "if not r.get('x'): raise ValueError",
    "try:\n  if 'x' not in r: raise ValueError\nexcept TypeError: pass",
    "v = r.get('x')\nf('x' in r)\nv.strip() if f(v) else v.lower()",
  )
  expect part("Missing fields", "", [check, "r['x']"]) == missing("", [check, "r['x']"])
}

test "a branch that's ruled out reads and writes nothing" {
  reader = each("if 'y' in r: f(r['x'])", "if 'y' in r: f(r['x'])\nfor k in r: r[k] += 1")
  expect part("Overwritten unread", "x", [reader, "r['x'] = 1"])
    .starts_with("b (step 2) overwrites x")
  expect part("Overwritten unread", "x y", [reader, "r['x'] = 1"]) == ""
  expect part("Overwritten unread", "", ["if 'y' in r: r['x'] = 1", "r['x'] = 2"]) == ""
}

test "a step whose computed keys are ruled out is still uncertain, but explains no finding" {
  bodies: List<Str> = ["if 'y' not in r: r[k] = r[j]", "r['x'] = r['z']"]
  text = render(samples.collection("x y", bodies)).text
  expect not text.contains("might")
  expect text.ends_with("2 problems found. There may be more in the uncertain steps: a (step 1).\n")
  expect part("Missing fields", "x", bodies).ends_with("a (step 1) is uncertain, and might add it.")
}

test "a field with no supplier stops a proposal, even one that would rule out its branch" {
  bodies: List<Str> = [
    "r['y'] = 1",
    "if 'y' in r: f(r['x'])",
    each("if c: r['x'] = 1", "if 'z' in r: r['x'] = 1"),
  ]
  expect part("No order is proposed", "", bodies) == "No column or step guarantees x."
}

test "a refusal that no order ends is named" {
  expect part("No order is proposed", "", [either])
    .ends_with("a (step 1), and the records that it refuses.")
}

test "a dictionary that never goes into the record overwrites and misspells nothing" {
  body =
    "props = \{'name': 0, 'Genus': 0}\nprops['name'] = 1\nf(props['Genus'])\nother.update(props)"
  expect overwritten("name", [body]) == "" and misspelled("genus", [body]) == ""
}
