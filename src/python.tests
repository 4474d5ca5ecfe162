// These trace real Python, and compare what the report would say of it.
import ./effects
import ./knowledge { Unseen }
import ./report
import ./steps

// Describes the function `step` in a file.
fn traced_file(source: Str) -> Text {
  report.describe_step(steps.read(source, ["step"])[0]).join("; ").replace("\"", "")
}

// Describes a step with this body. Its record is `r`, and its first line is line 2.
fn traced(body: Str) -> Text {
  traced_file("def step(r):\n  {body.replace("\n", "\n  ")}\n")
}

// The file

test "a step that isn't a plain function is uncertain" {
  source = each(
    "@wrapped\ndef step(r): r['a'] = 1",
    "async def step(r): r['a'] = 1",
    "def step(r): r['a'] = 1\nstep = wrapped(step)",
    "if c:\n  def step(r): r['a'] = 1",
    "from elsewhere import step",
    "def step(r): r['a'] = 1\nfrom elsewhere import *",
    "def step(*records): records[0]['a'] = 1",
  )
  expect traced_file(source).starts_with("uncertain")
}

test "the last definition counts, and nothing is run" {
  expect traced_file("def step(r): r['a'] = 1\nraise SystemExit\ndef step(r): r['b'] = 1")
    == "adds b"
}

test "no part of a file is run, even to learn a key" {
  // If this ran, the call would never return: the Python process ends, and nothing can catch that.
  quit = "__import__('os')._exit(9)"
  part = each(
    quit,
    "KEY = {quit}",
    "KEY = ['a', {quit}]",
    "KEY = f'\{{quit.replace("'", "\"")}}'",
    "def key(): return {quit}\nKEY = key()",
    "class Names:\n  key = {quit}\nKEY = Names.key",
    "@{quit}\ndef other(r): pass",
    "def other(r, key={quit}): pass",
  )
  source = "{part}\ndef step(r):\n  r[KEY] = r[{quit}]\n  r['a'] = {quit}"
  expect traced_file(source).starts_with("adds a; uncertain")
}

test "a file says its own encoding" {
  source = concat(["# coding: latin-1\ndef step(r): r['pa", [0xed], "s'] = 1"])
  expect steps.read(source, ["step"])[0].effect("país").guarantees()
}

test "a file that can't be used is refused" {
  expect traced_file("def step(r):\nreturn") fails SourceError.invalid(Invalid { line: 2, .. })
  expect traced_file("def other(r): pass") fails SourceError.undefined("step")
  expect traced_file("def step(): pass") fails SourceError.takes_no_record("step")
  expect steps.read([0], []) fails SourceError.invalid(_)
  expect steps.read([0x27, 0xff, 0x27], []) fails SourceError.invalid(_)
}

// Reads, writes and branches

test "subscripts and the dictionary's methods" {
  expect traced("r['b'] = r['a'].strip()") == "needs a; adds b"
  expect traced("r['a'] += 1") == "needs a; may change a"
  expect traced("r['a'] = 1\nprint(r['a'])\nreturn r") == "adds a"
  expect traced("r['b'] = r.pop('a')") == "needs a; adds b; removes a"
  expect traced("del r['a'], r['b']") == "needs a, b; removes a, b"
  expect traced("r.pop('a', None)") == "removes a"
  expect traced("f(r.pop('a', None))") == "may read a; removes a"
  expect traced("r['b'] = r.get('a')") == "may read a; adds b"
  expect traced("r.setdefault('a', 0)") == "adds a"
  expect traced("f(r.setdefault('a', 0))") == "may read a; adds a"
  expect traced("r['a'], r['b'] = f()") == "adds a, b"
  expect traced("r['a']['b'] = 1") == "needs a"
  expect traced("r.clear()") == "removes every field that it doesn't name"
  expect traced("same = r\nsame['a'] = 1\nother['b'] = 1") == "adds a"
}

test "update writes the keys that it's given" {
  expect traced("r.update(\{'a': 1}, b=r['c'])") == "needs c; adds a, b"
  expect traced("changes = \{'a': 1}\nr.update(**changes)") == "adds a"
  expect traced("r.update(f(), a=1)") == "adds a; uncertain: line 2 writes a key that it computes"
}

test "a field that's written on only some branches isn't guaranteed" {
  expect traced("if c: r['a'] = 1") == "may add a"
  expect traced("if c: r['a'] = 1\nelse: r['a'] = 2") == "adds a"
  expect traced("if c: r['a'] = 1\nelif d: r['a'] = 2") == "may add a"
  expect traced("if c: return r\nr['a'] = 1\nreturn r") == "may add a"
  expect traced("if c: raise ValueError(r)\nr['a'] = 1") == "may read a; adds a"
  expect traced("c and r.setdefault('a', 1)") == "may read a; may add a"
  expect traced("x = r.setdefault('a', 1) if c else 0") == "may read a; may add a"
  expect traced("x = c < d < r.setdefault('a', 1)") == "may read a; may add a"
  expect traced("if c: r['a'] = 1\nprint(r['a'])") == "needs a; may add a"
  expect traced("if c: del r['a']") == "needs a; may remove a"
}

test "a match is a choice of branches" {
  expect traced("match r['a']:\n  case 1: r['b'] = 1") == "needs a; may add b"
  expect traced("match c:\n  case 1: r['b'] = 1\n  case _: r['b'] = 2") == "adds b"
  expect traced("match c:\n  case x if d: r['b'] = 1") == "may add b"
  expect traced("match r:\n  case \{'a': x}: pass").contains("uncertain")
}

// Tests of a field

test "a field that's tested first isn't needed" {
  expect traced("if 'a' in r: r['a'] = r['a'].strip()") == "may read a; may change a"
  expect traced("if 'a' not in r: r['a'] = 0") == "adds a"
  expect traced("if not 'a' in r: return\nr['b'] = r['a']") == "may read a; may add b"
  expect traced("x = 'a' in r and r['a']") == "may read a"
  expect traced("x = 'a' in r or r['a']") == "needs a"
  expect traced("if r.get('a'): del r['a']") == "may read a; may remove a"
  expect traced("if r.get('a', 'yes'): del r['a']") == "needs a; may remove a"
  expect traced("if r.get('a') == 'x': f(r['a'])") == "may read a"
  expect traced("if r.get('a') != 'x': f(r['a'])") == "needs a"
  expect traced("v = r.get('a')\nif v is not None: r['a'] = v.strip()")
    == "may read a; may change a"
  expect traced("if v := r.get('a'): f(r['a'])") == "may read a"
  expect traced("v = r.get('a')\nr.pop('a', 0)\nif v: f(r['a'])") == "needs a; removes a"
  expect traced("if r is None: return None\nr['a'] = 1") == "adds a"
}

test "isinstance of what get() returns guards a read" {
  expect traced("if isinstance(r.get('notes'), str):\n  r['notes'] = r['notes'].strip()")
    == "may read notes; may change notes"
}

test "a test of get's result holds until that same field may have been removed" {
  work = each("out = dict(r)", "for w in words: pass", "for w in words: r.pop('b', 0)")
  expect traced("v = r.get('a')\n{work}\nif v: f(r['a'])").starts_with("may read a")
  expect traced("v = r.get('a')\nfor w in words:\n  if v: f(r['a'])\n  r.pop('a', 0)")
    == "needs a; may remove a"
}

// Uncertain steps

test "computed keys make a step uncertain" {
  expect traced("r[f'a\{n}'] = r['b']")
    == "needs b; uncertain: line 2 writes a key that it computes"
  expect traced("x = r.get(k)") == "uncertain: line 2 reads a key that it computes"
  expect traced("x = k in r") == "uncertain: line 2 reads a key that it computes"
  expect traced("r.popitem()") == "uncertain: line 2 may remove keys that it computes"
  expect traced("k = 'a'\nr[k] = 1") == "adds a"
  expect traced("k = 'a' if c else 'b'\nr[k] = 1")
    == "uncertain: line 3 writes a key that it computes"
  expect traced(`r['\ud800'] = 1`) == "uncertain: line 2 writes a key that it computes"
}

test "so does a record that goes out of sight" {
  expect traced("check(r)") == "uncertain: line 2 passes the record to check"
  expect traced("print(r, len(r), f'\{r}')\nlog.info('%s', r)") == ""
  body = each(
    "x = [r]",
    "x.y = r",
    "get = r.get",
    "x = '%(a)s' % r",
    "x = '\{a}'.format(**r)",
    "f(lambda: r.pop('a'))",
    "def inner(): del r['a']",
    "global g\ng = r",
    "x = r if c else None\nx['a'] = 1",
    "x = r or \{}",
    "r.__delitem__('a')",
    "eval('r.clear()')",
    "return f(r['a'])",
    "yield r",
    "raise NotImplementedError",
  )
  expect traced(body).contains("uncertain")
}

test "a method isn't taken for logging by its name alone" {
  expect traced_file("import catalog\ndef step(r): catalog.info(r)")
    == "uncertain: line 2 passes the record to info"
}

test "a record that's copied key by key makes a step uncertain, even if the copy is only read" {
  copied = each(
    "clean = \{k: v.strip() for k, v in r.items()}",
    "clean = dict(r.items())",
    "clean = \{}\nfor k in r: clean[k.lower()] = 1",
  )
  expect traced("{copied}\nr['b'] = clean['a']").contains("uncertain")
}

test "a generator that's passed to a function may run after the call" {
  expect traced("later = enumerate(r[k] for k in ('a',))\ndel r['a']\nr['b'] = list(later)")
    == "needs a; adds b; removes a; uncertain: line 2 uses the record in a generator that may run at any time"
  expect traced("r['b'] = f(tag for tag in r['a'])") == "needs a; adds b"
}

test "a step that unrolls without end is uncertain" {
  loops = "for a in (1, 2, 3, 4, 5, 6, 7, 8, 9) ".repeat(12)
  expect traced("x = [1 {loops}]")
    == "uncertain: line 1 is too large or too deeply nested to follow"
}

// Loops

test "a loop may run any number of times" {
  expect traced("for x in xs: r['a'] = x") == "may add a"
  expect traced("while c: r['a'] = 1") == "may add a"
  expect traced("while True:\n  r['a'] = 1\n  if c: break") == "adds a"
  expect traced("for x in xs:\n  if x: break\nelse: r['a'] = 1") == "may add a"
  expect traced("for x in xs:\n  if x: continue\nelse: r['a'] = 1") == "adds a"
  expect traced("r['a'] = 1\nfor x in xs: del r['a']") == "needs a; may add a; may remove a"
  expect traced("k = 'a'\nwhile c:\n  r[k] = 1\n  k = 'b'").contains("uncertain")
  expect traced("x = None\nwhile c:\n  if x: x.clear()\n  x = r").contains("uncertain")
  expect traced("for k, v in r.items(): r[k] = v.strip()")
    == "uncertain: line 2 writes a key that it computes"
}

test "a comprehension is a loop with variables of its own" {
  expect traced("r['b'] = [r['a'] + x for x in xs]") == "needs a; adds b"
  expect traced("x = [r['a'] for r in rows]\nr['b'] = x") == "adds b"
  expect traced("x = [row['a'] for row in r['rows']]") == "needs rows"
  expect traced("x = ''.join(r['a'] for y in ys if 'a' in r)") == "may read a"
  expect traced("later = (r['a'] for y in ys)").contains("uncertain")
}

test "a loop over keys that are written out is followed key by key" {
  expect traced("for k in ('a', 'b'): r[k] = r[k].strip()") == "needs a, b; may change a, b"
  expect traced("for k in ['a', 'b']:\n  r[k] = 1\n  if c: break") == "adds a; may add b"
  expect traced("for k in ['a', 'b']:\n  if k == 'a': continue\n  r[k] = 1") == "adds b"
  expect traced("for k, v in \{'a': 'b'}.items(): r[v] = r.pop(k)") == "needs a; adds b; removes a"
  expect traced("x = ' '.join(r[k] for k in ('a', 'b'))") == "needs a, b"
  expect traced("x = any(r.setdefault(k, 1) for k in ('a', 'b'))") == "may read a, b; may add a, b"
  expect traced("if all(k in r.keys() for k in ('a', 'b')): f(r['a'], r['b'])") == "may read a, b"
  expect traced("if any(k in r for k in ('a', 'b')): f(r['a'])") == "needs a"
}

test "a key that a loop over a module's table skips isn't needed" {
  trim = """
    KEYS = ("id", "genus")
    def step(r):
      for k in KEYS:
        if k == "id": continue
        r[k] = r[k].strip()
    """
  expect traced_file(trim) == "needs genus; may change genus"
}

test "a loop that renames the keys that differ guarantees them" {
  translate = """
    NAMES = \{"genero": "genus", "year": "year"}
    def step(r):
      for old, new in NAMES.items():
        if old != new: r[new] = r.pop(old)
    """
  expect traced_file(translate) == "needs genero; adds genus; removes genero"
}

// Constants

test "a module's constants are followed" {
  expect traced_file("A = 'a'\nKEYS: list = [A, 'b']\ndef step(r):\n  for k in KEYS: r[k] = 1")
    == "adds a, b"
  expect traced_file("NEW = \{'a': 'b'}\ndef step(r):\n  for k in NEW: r[NEW[k]] = r[k]")
    == "needs a; adds b"
}

test "a star import can't replace what comes after it" {
  expect traced_file("from elsewhere import *\nA = 'a'\ndef step(r): r[A] = 1") == "adds a"
}

test "a module's switch may be set either way" {
  condition = each("ON", "not OFF", "MODE == 'strict'", "'strict' == MODE", "OFF is None")
  source = "ON = True\nOFF = None\nMODE = 'strict'\ndef step(r):\n  if {condition}: r['a'] = 1"
  expect traced_file(source) == "may add a"
}

test "so may one that's in a table, or that's only used on some paths" {
  start = "ON = True\nOPTIONS = \{'a': True}\nWANTED = [('a', True)]\ndef step(r):\n  "
  body = each(
    "if OPTIONS['a']: r['a'] = 1",
    "for k, on in OPTIONS.items():\n    if on: r[k] = 1",
    "for k, on in WANTED:\n    if on: r[k] = 1",
    "on = True if c else ON\n  if on: r['a'] = 1",
    "for on in (True,) if c else (ON,):\n    if on: r['a'] = 1",
  )
  expect traced_file(start + body) == "may add a"
}

test "keys that something may change are computed" {
  change = each(
    "KEYS.pop()",
    "KEYS += ['b']",
    "KEYS = []",
    "del KEYS[0]",
    "same = KEYS",
    "def other(): f(KEYS)",
    "def other():\n  global KEYS\n  KEYS = []",
    "from local_settings import *",
    "try: from local_settings import *\nexcept ImportError: pass",
  )
  source = "KEYS = ['a']\n{change}\ndef step(r):\n  for k in KEYS: r[k] = 1"
  expect traced_file(source).starts_with("uncertain")
}

test "so are a function's own" {
  start = each(
    "keys = ['a']\nkeys.pop()",
    "keys = ['a']\nkeys *= 0",
    "keys = same = ['a']\nsame.pop()",
    "(keys := ['a']).pop()",
    "keys = \{'a': 1}\ndel keys['a']",
    "both = (['a'], 1)\nboth[0].pop()\nkeys, _ = both",
    "keys = ['a']\ndef other():\n  nonlocal keys\n  keys = []",
  )
  expect traced("{start}\nfor k in keys: r[k] = 1").starts_with("uncertain")
}

// Copies and new records

test "a step may change a copy and return it" {
  copied = each("dict(r)", "r.copy()", "\{**r}", "deepcopy(r)", "r | \{}", "dict(**r)")
  start = "from copy import deepcopy\ndef step(r):\n  out = {copied}\n"
  body = "  out['b'] = r['a']\n  del out['c']\n  r['lost'] = 1\n"
  expect traced_file("{start}{body}  return out") == "needs a, c; adds b; removes c"
  expect traced_file("{start}{body}  return r") == "needs a, c; adds lost"
}

test "a copy is built from left to right" {
  expect traced("return \{**r, 'b': r['a']}") == "needs a; adds b"
  expect traced("return \{**r, 'b': r.pop('a')}") == "needs a; adds b"
  expect traced("return \{'b': r.pop('a'), **r}") == "needs a; adds b; removes a"
  expect traced("return dict(r, b=r.pop('a'))") == "needs a; adds b; removes a"
  expect traced("return dict(**r, b=r.pop('a'))") == "needs a; adds b"
  expect traced("return dict(**r, b=r.setdefault('a', 1))") == "may read a; adds b"
  expect traced("return dict(r, b=1) if c else r") == "may add b"
  expect traced("r |= \{'a': 1}") == "adds a"
  expect steps.read("def step(r): return \{'a': 0, **r}", ["step"])[0].effect("a").when_present
    == effects.Endings { original: true }
}

test "a new record drops the fields that it leaves out" {
  rest = "every field that it doesn't name"
  expect traced("return \{'b': r['a']}") == "needs a; adds b; removes a, {rest}"
  expect traced("out = \{}\nif c: out['a'] = 1\nreturn out")
    == "may add a; removes {rest}; may remove a"
  expect traced("if c: return \{}\nreturn r") == "may remove {rest}"
  expect traced("new = \{}\nif c: new['a'] = 1\nr.update(new)") == "may add a"
}

test "a record that's rebuilt by computed keys isn't known to drop anything" {
  body = each(
    "out = \{}\nfor k, v in r.items(): out[k] = v\nreturn out",
    "return \{k: v for k, v in r.items() if v}",
    "return dict(r.items())",
    "kept = list(r.items())\nr.clear()\nr.update(kept)",
  )
  expect traced(body).starts_with("uncertain")
}

test "a field isn't guaranteed if the step may hand on a copy from before it was written" {
  expect traced("before = dict(r)\nr['a'] = 1\nif c: r = before\nreturn r")
    .starts_with("may add a; uncertain")
}

test "each branch may make a copy of its own" {
  expect traced("if c: return \{**r, 'a': 1}\n".repeat(20) + "return dict(r, a=2)") == "adds a"
  expect traced("if c: out = dict(r, a=1)\nelse: out = dict(r, a=2, b=2)\nreturn out")
    == "adds a; may add b"
}

test "too many copies make a step uncertain" {
  expect traced("r = dict(r)\n".repeat(7) + "r['a'] = 1\nreturn r") == "adds a"
  expect traced("r = dict(r)\n".repeat(8) + "r['a'] = 1\nreturn r").starts_with("uncertain")
}

test "a default counts in a dictionary that the record is poured into afterwards" {
  expect traced("out = \{'a': 1, **r}\nf(out['a'])") == "may read a"
  expect traced("out = \{'a': 1, **r}\nif out.get('a'): del r['a']") == "needs a; may remove a"
}

// A step's own dictionaries

test "reading a dictionary that the step filled needs no field" {
  expect traced("parts = \{}\nif c: parts['a'] = 1\nif parts:\n  r.update(parts)\n  f(parts['a'])")
    == "may add a"
}

test "passing such a dictionary on isn't passing the record" {
  expect traced("parts = \{'a': 1}\ndrop_blanks(parts)\nr.update(parts)")
    == "adds a; uncertain: line 3 passes a dictionary of its own to drop_blanks"
}

test "nor is any other way to lose sight of it" {
  (line, of_record, of_own) = each(
    ("d.sort()", "calls the record's method sort", "calls its own dictionary's method sort"),
    (
      "x = [d]",
      "uses the record in a way that can't be followed",
      "uses a dictionary of its own in a way that can't be followed",
    ),
    (
      "x = (d[k] for k in ks)",
      "uses the record in a generator that may run at any time",
      "uses a dictionary of its own in a generator that may run at any time",
    ),
    (
      "while c: d = g()",
      "changes which variable holds the record inside a loop",
      "changes which variable holds a dictionary of its own inside a loop",
    ),
  )
  expect traced("d = dict(r)\n{line}\nr.update(d)") == "uncertain: line 3 {of_record}"
  expect traced("d = \{}; d.clear()\n{line}\nr.update(d)") == "uncertain: line 3 {of_own}"
}

// The record's own keys

fn unseen(body: Str) -> Unseen {
  others = """
    def put(r, k): r[k] = 1
    def tidy(r): return \{k: 1 for k in r}
    def emptied(r, new): new.clear(); return new
    """
  lines = body.replace("SAME", "\{k: v.strip() for k, v in r.items()}").replace("\n", "\n  ")
  step = steps.read("{others}\ndef step(r):\n  {lines}\n", ["step"])[0]
  expect step.is_uncertain()
  step.unseen()
}

test "rewriting values under the record's own keys adds and removes nothing" {
  body = each(
    "for k in r: r[k] = f(r[k])",
    "for k in sorted(r.keys()): r[k] += 'x'",
    "for k, v in list(r.items()):\n  if v: r[k] = f(k, v)",
    "for k, v in r.copy().items(): put(r, k)",
    "out = dict(r)\nfor k in out: out[k] = 1\nreturn out",
    "del r['a']\nfor k in r: r[k] = 1\ndel r['b']",
    "return SAME",
    "return tidy(r)",
    "if c: return SAME\nr['a'] = 1",
    "r['a'] = 1\nr = SAME\nreturn r",
    "r.update(SAME)",
  )
  expect unseen(body) == Unseen {}
}

test "a key that may not be the record's own is added" {
  body = each(
    "for k in list(r): r[k.lower()] = 1",
    "for k in list(r):\n  if c: k = f(k)\n  r[k] = 1",
    "for k, v in list(r.items()): r[k] = r[v] = 1",
    "for k, k in list(r.items()): r[k] = 1",
    "for k in list(r.items()): r[k] = 1",
    "for k, _ in list(r): r[k] = 1",
    "for k in list(r.values()): r[k] = 1",
    "for k in list(r):\n  r[k] = 1\n  r.pop('a', 0)",
    "old = dict(r)\ndel r['a']\nfor k in old: r[k] = 1",
    "new = SAME\ndel r['a']\nr.update(new)",
  )
  expect unseen(body) == Unseen { adds: true }
}

test "a new dictionary that may have other keys adds and removes" {
  body = each(
    "return \{k: v for k, v in r.items() if v}",
    "return \{k.strip(): v for k, v in r.items()}",
    "return \{v: k for k, v in r.items()}",
    "return \{k: x for k, v in r.items() for x in v}",
    "return \{k: f(r) for k in list(r)}",
    "for k in r: return \{k: 1 for _ in r}",
    "new = SAME\nr['a'] = 1\nreturn new",
    "new = SAME\ndel new['a']\nreturn new",
    "new = SAME\nother = new\nother.clear()\nreturn new",
    "new = (other := SAME)\nother.clear()\nreturn new",
    "def spoil(): new.clear()\nnew = SAME\nspoil()\nreturn new",
    "return emptied(r, SAME)",
    "try: return SAME\nfinally: r['a'] = 1",
    "r = dict(r, a=1)\nreturn SAME",
  )
  expect unseen(body) == Unseen { adds: true, removes: true }
}

// Handlers

test "an exception may cut a try short" {
  expect traced("try: r['a'] = f()\nexcept ValueError: pass") == "may add a"
  expect traced("try: r['a'] = f()\nexcept ValueError: r['a'] = None") == "adds a"
  expect traced("try: r['a'] = f()\nexcept ValueError: raise") == "adds a"
  expect traced("try: f()\nexcept ValueError: pass\nelse: r['a'] = 1") == "may add a"
  expect traced("try:\n  if c: return\nfinally: r['a'] = 1") == "adds a"
  expect traced("try: r['a'] = f()\nfinally: return") == "may add a"
  expect traced("while True:\n  try: break\n  finally: r['a'] = 1") == "adds a"
  expect traced("with open(p) as f: r['a'] = f.read()") == "adds a"
  expect traced("with quietly(): r['a'] = f()") == "may add a"
}

test "a field isn't needed if its KeyError is dealt with" {
  expect traced("try: f(r['a'])\nexcept KeyError: pass") == "may read a"
  expect traced("try: f(r['a'])\nexcept (ValueError, LookupError): pass") == "may read a"
  expect traced("try: f(r['a'])\nexcept: r['a'] = 0") == "may read a; adds a"
  expect traced("try: f(r['a'])\nexcept ValueError: pass") == "needs a"
  expect traced("try: f(r['a'])\nexcept KeyError:\n  if c: raise") == "needs a"
  expect traced("try: f()\nexcept KeyError: f(r['a'])") == "needs a"
  expect traced_file(
    "from contextlib import suppress\ndef step(r):\n  with suppress(KeyError): f(r['a'])"
  ) == "may read a"
}

test "a read goes by the innermost handler for KeyError, and the first of its block" {
  inner = "try:\n  try: f(r['a'])\n  except CLASS: raise\nexcept KeyError: pass"
  expect traced(inner.replace("CLASS", "ValueError")) == "may read a"
  expect traced(inner.replace("CLASS", "KeyError")) == "needs a"
  expect traced("try: f(r['a'])\nexcept KeyError: pass\nexcept Exception: raise") == "may read a"
  expect traced("try: f(r['a'])\nexcept LookupError: raise\nexcept KeyError: pass") == "needs a"
}

// These are false alarms, which README.md lists among the limits.
test "some handlers excuse a crash on get's None, but not a read" {
  handler = each("finally: return r", "except builtins.Exception: pass", "except Problem: pass")
  start = "import builtins\nfrom ours import Problem\ndef step(r):\n"
  expect traced_file("{start}  try: float(r.get('a'))\n  {handler}") == "may read a"
  expect traced_file("{start}  try: float(r['a'])\n  {handler}") == "needs a"
}

test "a class that isn't built in is taken to catch a crash" {
  class = each("Problem", "json.JSONDecodeError", "(KeyError, Problem)", "ERRORS", "OSError")
  start = "import json\nfrom ours import Problem, OSError\nERRORS = (KeyError,)\ndef step(r):\n"
  expect traced_file("{start}  try: float(r.get('a'))\n  except {class}: pass") == "may read a"
}

test "a handler doesn't excuse a raise that it wouldn't catch" {
  start = "try:\n  if 'a' not in r: raise KeyError('a')\n  r['b'] = f()\n"
  expect traced("{start}except ValueError: pass") == "needs a; may add b"
  expect traced("{start}except LookupError: pass") == "may add b"
}

// Raises, asserts and exits

const stoppers = """
  import sys
  def die(*parts): sys.exit(parts)
  def reject(record, message): die(record, message)
  """

// Returns the line at which a step needs "a". Its first line is line 2.
fn needed_at(body: Str) -> Int? {
  source = "def step(r):\n  {body.replace("\n", "\n  ")}\n{stoppers}"
  steps.read(source, ["step"])[0].effect("a").required_at
}

test "a step that refuses a record without a field needs it" {
  expect traced("assert 'a' in r") == "needs a"
  expect traced("if 'a' not in r or not r.get('b'): raise ValueError") == "needs a, b"
  expect traced("if 'a' not in r and 'b' not in r: raise ValueError") == ""
}

test "a step that only refuses some of the records that lack a field doesn't need it" {
  check =
    each("assert 'a' in r or 'b' in r", "assert r.get('a')", "if 'a' not in r: raise KeyError")
  expect not traced("if c:\n  {check}").contains("needs")
}

test "a step is uncertain if it refuses records by a test of their fields that isn't followed" {
  check = each(
    "missing = [k for k in ('a', 'b') if k not in r]\nif missing: raise ValueError(missing)",
    "if not r.get('a', '').strip(): raise ValueError",
    "assert \{'a', 'b'} <= r.keys()",
  )
  expect traced(check).contains("uncertain")
}

test "exiting is a way to refuse a record" {
  expect traced_file("import sys\ndef step(r):\n  if 'a' not in r: sys.exit('no a')") == "needs a"
}

test "a step that stops the run needs the field at the line of its call" {
  stop = each("die('no a')", "die(*why)", "reject(r, 'no a')", "import sys; sys.exit(1)")
  check = each("f()\nif 'a' not in r:", "try: f(r['a'])\nexcept KeyError:")
  expect needed_at("{check}\n  {stop}") == 4
}

test "a handler that stops the run is no guard on a branch either" {
  stop = each("die('no a')", "sys.exit(1)")
  expect needed_at("if c:\n  try: f(r['a'])\n  except KeyError: {stop}") == 4
}

// Crashes on get's None

test "a step that always crashes on the None from get() needs the field" {
  expect traced("r['b'] = r.get('a').strip()") == "needs a; adds b"
  expect traced("v = r.get('a')\nr['b'] = float(v)") == "needs a; adds b"
  expect traced("r['b'] = r.get('a') + r.pop('a')") == "needs a; adds b; removes a"
  expect traced("v = r.get('a')\nif isinstance(v, str): r['b'] = v.strip()")
    == "may read a; may add b"
}

test "a step that crashes on one branch needs the field, unless it has tested the value" {
  expect traced("if r['year']:\n  r['b'] = r.get('name').strip()") == "needs year, name; may add b"
  expect traced("if r['year']: assert 'name' in r") == "needs year, name"
  expect traced("v = r.get('notes')\nif pd.notna(v):\n  r['remarks'] = v.strip()")
    == "may read notes; may add remarks"
  expect traced("(r.get('a') or r.get('b')).strip()") == "may read a, b"
}

test "the None crashes in any arithmetic or ordering, and after a helper has returned it" {
  use = each("v = r.get('a'); v += 1", "x += r.get('a')", "-r.get('a')", "r.get('a') % 360")
  expect traced(use) == "needs a" and traced("1 <= x <= r.get('a')") == "needs a"
  expect traced_file("def field(r, k): return r.get(k)\ndef step(r): field(r, 'a').strip()")
    == "needs a"
}

test "the None counts on each branch that still holds it" {
  expect traced("v = r.get('a')\nif isinstance(v, str): v = v.strip()\nfloat(v)") == "needs a"
  expect traced("(r.get('a') if c else 'x').strip()") == "needs a"
  expect traced("v = r.get('a')\nif not v: v = r.get('b')\nv.strip()") == "needs b; may read a"
  expect traced("v = r.get('a')\nif {each("not v", "pd.isna(v)")}: v = 0\nfloat(v)") == "may read a"
}

test "the None from get() still crashes in a loop, or after a copy or another field's removal" {
  use = each("for x in xs: v.strip()", "out = dict(r)\nv.strip()", "r.pop('b', 0)\nv.strip()")
  expect traced("v = r.get('a')\n{use}").starts_with("needs a")
}

test "a crash on get's None is found past another field's removal" {
  expect traced("r['c'] = r.get('a') + r.pop('b')") == "needs a, b; adds c; removes b"
  expect traced("v = r.get('a')\ndel r['b']\nif v != '': float(v)") == "needs a, b; removes b"
}

test "pop's None outlasts the field" {
  expect traced("v = r.pop('a', None)\nv.strip()") == "needs a; removes a"
  expect traced("v = r.pop('a', None)\nif v: v.strip()") == "may read a; removes a"
}

test "a crash that there's no room to follow makes the step uncertain" {
  expect traced("r = dict(r)\n".repeat(7) + "r.pop('a', None).strip()\nreturn r")
    == "may read a; removes a; uncertain: line 9 keeps too many of get's results to follow"
}

// Helpers that are given the record

const helpers = """
  NAMES = \{'a': 'b'}
  def rename(record, old, new='b'): record[new] = record.pop(old)
  def rename_all(record, names):
    for old, new in names.items(): rename(record, old, new)
  def stamped(record): return \{**record, 'stamp': 1}
  def maybe_stamp(record):
    if c: return
    record['stamp'] = 1
    return record
  def has_both(record): return 'a' in record and 'b' in record
  def again(record): again(record)
  def spread(*records): records[0].clear()
  """

fn traced_with_helpers(body: Str) -> Text { traced_file("{helpers}\ndef step(r):\n  {body}") }

test "a helper in the same file is followed" {
  call = each(
    "rename(r, 'a', 'b')",
    "rename(r, 'a')",
    "rename(old='a', record=r)",
    "rename_all(r, NAMES)",
  )
  expect traced_with_helpers(call) == "needs a; adds b; removes a"
}

test "so is what a helper returns" {
  expect traced_with_helpers("return stamped(stamped(r))") == "adds stamp"
  expect traced_with_helpers("stamped(r)") == ""
  expect traced_with_helpers("maybe_stamp(r)") == "may add stamp"
  expect traced_with_helpers("if has_both(r): f(r['a'], r['b'])") == "may read a, b"
  expect traced_with_helpers("if not has_both(r): f(r['a'])") == "needs a"
  expect traced_with_helpers("try: rename(r, 'a')\n  except KeyError: pass")
    .starts_with("may read a; may add b")
}

test "a call that can't be followed makes a step uncertain" {
  call = each(
    "again(r)",
    "spread(r)",
    "rename(r, *names)",
    "rename(r, k)",
    "return maybe_stamp(r)",
    "rename = other\n  rename(r, 'a')",
  )
  expect traced_with_helpers(call).contains("uncertain")
}

// Helpers that return fields

// The step's first line is line 3, and the helper is `parse`.
fn traced_with_parser(helper: Str, body: Str) -> Text {
  start = "import ours\ndef step(r):\n  {body.replace("\n", "\n  ")}\n"
  traced_file("{start}def parse(x, key='c'):\n  {helper.replace("\n", "\n  ")}\n{parsers}")
}

const parsers = """
  KEY = 'b'
  def base(x): return \{'a': x}
  def either(x): return \{'a': x} if x else \{'b': x}
  def default(r): return \{} if 'a' in r else \{'a': 1}
  def spread(*parts, **named): return \{'a': parts}
  @ours.cached
  def cached(x): return \{'a': x}
  async def later(x): return \{'a': x}
  def each_of(x):
    yield x
    return \{'a': x}
  DEFAULTS = base(1)
  """

const computed_write = "uncertain: line 3 writes a key that it computes"

test "a helper's result counts wherever a written-out dictionary does" {
  body = each(
    "r.update(NEW)",
    "r.update(z=1, **NEW)",
    "r |= NEW",
    "return r | NEW",
    "return NEW | r",
    "return \{**r, **NEW}",
    "return dict(r, **NEW)",
    "return NEW",
    "if c: r.update(NEW)",
    "try: r.update(NEW)\nexcept ValueError: pass",
    "new = NEW\nr.update(new)",
    "new = NEW\ndel new['a']\nr.update(new)",
    "new = NEW\nours.spoil(new)\nr.update(new)",
    "if c: new = NEW\nelse: new = NEW\nr.update(new)",
    "for k, v in NEW.items(): r[k] = v",
    "r['z'] = NEW",
  )
  call = each("parse(v)", "parse(x=v)", "parse(*v)", "parse(r)")
  expect traced_with_parser("return \{'a': f(), 'b': f()}", body.replace("NEW", call))
    == traced(body.replace("NEW", "\{'a': f(), 'b': f()}")).replace("line 3", "line 4")
}

test "a helper may write its dictionary out in any of the ways that a step may" {
  helper = each(
    "return dict(a=x, b=x)",
    "return \{'a': x, KEY: x}",
    "return \{**base(x), 'b': x}",
    "return base(x) | \{'b': x}",
    "if not x: raise ValueError\nreturn \{'a': x, 'b': x}",
    "return \{'a': parse(x[1:]), 'b': x}",
  )
  expect traced_with_parser(helper, "r.update(parse(r['v']))") == "needs v; adds a, b"
}

test "a key may be a string that the helper is passed" {
  helper = "return \{key: x}"
  expect traced_with_parser(helper, "r.update(parse(v), **parse(v, 'd'))") == "adds c, d"
  expect traced_with_parser(helper, "r.update(parse(*v))") == computed_write
  expect traced_with_parser(helper, "r.update(spread(1, 2, a=3))") == "adds a"
}

test "the keys beside a helper's computed one still count" {
  helper = each(
    "return \{'a': 1, x: 1}",
    "return \{**x, 'a': 1}",
    "return \{**parse(x), 'a': 1}",
    "more = \{'b': 1}\nmore.clear()\nreturn \{'a': 1, **more}",
  )
  expect traced_with_parser(helper, "r.update(parse(v))") == "adds a; {computed_write}"
}

test "a helper that may return anything else leaves the step uncertain" {
  helper = each(
    "if x: return \{'a': 1}",
    "if x: return \{'a': 1}\nreturn",
    "return \{'a': 1} if x else None",
    "if x: return \{'a': 1}\nreturn ours.parse(x)",
    "if x: return \{'a': 1}\nreturn dict(zip(x, x))",
    "if x: return \{'a': 1}\nreturn x | 1",
    "try: return \{'a': int(x)}\nexcept ValueError: pass",
    "try: f()\nexcept* ValueError: pass\nreturn \{'a': 1}",
    "return \{k: 1 for k in x}",
    "base = x\nreturn base(x)",
    "return parse(x)",
  )
  expect traced_with_parser(helper, "r.update(parse(v))") == computed_write
}

test "so does one that isn't a plain function in the file, or isn't called by the step" {
  result = each("ours.parse(v)", "cached(v)", "later(v)", "each_of(v)", "DEFAULTS")
  expect traced_with_parser("pass", "r.update({result})") == computed_write
}

test "a helper that always raises counts as a raise, in a step or in another helper" {
  expect traced_with_parser("raise ValueError", "r.update(parse(v))")
    == "uncertain: line 2 never returns"
  expect traced_file(
    "def step(r): r.update(parse(v))\ndef parse(x):\n  if x: return \{'a': x}\n  die()\n{stoppers}"
  ) == "adds a"
}

test "a key that's in only some of a helper's returns isn't guaranteed" {
  helper = each(
    "if c: return \{'a': 1}\nreturn \{'b': 1, 'a': 2}",
    "return \{'a': 1, 'b': 1} if c else base(1)",
    "try: return \{'a': 1, 'b': f()}\nexcept ValueError: return \{'a': 1}",
    "try:\n  if c: return \{'a': 1}\n  return \{'a': 1, 'b': 1}\nfinally: f()",
    "for y in ys: return \{'a': 1, 'b': y}\nreturn \{'a': 1}",
    "return \{'a': None, **either(c)}",
  )
  body = each("r.update(parse(X))", "return r | parse(X)", "new = parse(X)\nr.update(new)")
  expect traced_with_parser(helper, body.replace("X", each("v", "r"))) == "adds a; may add b"
}

test "a helper's returns may have the same keys with other values" {
  helper = "if c: return \{'a': True}\nreturn \{'a': False}"
  body = "new = parse({each("v", "r")})\nr.update(new)\nif new['a']: r['b'] = 1"
  expect traced_with_parser(helper, body) == "adds a; may add b"
}

test "a constant that a helper is passed may decide its return, but a module's switch doesn't" {
  helper = "if x: return \{'a': 1}\nreturn \{}"
  expect traced_with_parser(helper, "r.update(parse(True))") == "adds a"
  expect traced_with_parser(helper, "parse('b')\nr.update(parse(KEY))") == "may add a"
}

test "a computed key in one of a helper's returns leaves the step uncertain" {
  helper = "if c: return \{k: 1}\nreturn \{'a': 1}"
  expect traced_with_parser(helper, "r.update(parse({each("v", "r")}))")
    == "may add a; {computed_write}"
}

test "a step may call such helpers any number of times" {
  body = "r.update(parse({each("v", "r")}))\n".repeat(20) + "return dict(r)"
  expect traced_with_parser("return either(c)", body) == "may add a, b"
}

test "a helper may keep its dictionary in a variable, if nothing changes it" {
  helper = each(
    "if c: return \{'a': 1}\nout = \{'a': 1, 'b': 1}\nreturn out",
    "if c: out = \{'a': 1}\nelse: out = \{'a': 2, 'b': 2}\nreturn out",
    "out: dict = \{'a': 1, 'b': 1}\nreturn out if out['b'] > c else \{'a': 1}",
  )
  expect traced_with_parser(helper, "r.update(parse({each("v", "r")}))") == "adds a; may add b"
}

test "a variable that may be changed isn't a written-out dictionary" {
  change = each(
    "del out['a']",
    "out['b'] = 1",
    "ours.spoil(out)",
    "same = out\nsame.clear()",
    "def get(): return out\nget().clear()",
    "for out in x: pass",
    "if c: out = x",
    "locals()['out'].clear()",
  )
  helper = "out = \{'a': 1}\n{change}\nreturn out"
  expect traced_with_parser(helper, "r.update(parse(v))") == computed_write
}

test "a variable that's returned by a helper that's given the record is still followed" {
  expect traced_with_parser("out = \{'a': 1}\nreturn out", "new = parse(r)\nr |= new") == "adds a"
}

test "a helper that's given the record may still return a copy of it or a new one" {
  helper = "if c: out = \{'a': 1}\nelse: out = \{**x, 'a': 2}\nreturn out"
  expect traced_with_parser(helper, "return parse(r)")
    == "adds a; may remove every field that it doesn't name"
}

test "a helper's result is written at the line where it goes into the record" {
  body = each(
    "f()\nf()\nr.update(NEW)\nreturn dict(r)",
    "new = NEW\nf()\nr.update(new)",
    "new = NEW\nnew['z'] = 1\nr.update(new)",
    "new = NEW\nif new:\n  r.update(new)\nr.update(new)",
    "new = \{}\nnew.update(NEW)\nr.update(new)",
    "new = \{'z': 1, **NEW}\nprint(new)\nout = \{**new, **r}\nreturn dict(out)",
    "if c: return dict(r)\nnew = NEW; print(new)\nreturn \{**r, **new}",
    "f()\nout = dict(r)\nout.update(NEW)\nreturn dict(out)",
    "f()\nf()\nreturn NEW",
  )
  helper = each(
    "return \{'a': 1, k: 1}",
    "return \{k: 1, 'a': 1} if c else \{}",
    "out = \{k: 1, 'a': 1}; return out",
  )
  lines = body.replace("NEW", each("parse(v)", "parse(r)")).replace("\n", "\n  ")
  step = steps.read("def step(r):\n  {lines}\ndef parse(x): {helper}\n", ["step"])[0]
  expect step.named["a"] == 4 and step.writes["a"].all(write => write.line == 4)
  expect step.doubts.filter(doubt => doubt.reason == :computed_write).map(doubt => doubt.line).min()
    == 4
}

test "a key that a helper's dictionary has twice is written once" {
  helper = each("\{**base(x), 'a': 1}", "\{**either(x), 'a': 1}")
  source = "def step(r): r.update(parse(v))\ndef parse(x): return {helper}\n{parsers}"
  expect steps.read(source, ["step"])[0].writes["a"].size == 1
}

test "a loop over a helper's result is followed for each of its returns" {
  helper = each("if c: return \{'a': 1, 'b': 1}\nreturn \{'b': 1}", "return other(c)")
    + "\nreturn \{'b': 1}"
  start = "def other(x): return \{'a': 1, 'b': 1} if x else \{'b': 1}\n"
    + "def parse(x):\n  {helper.replace("\n", "\n  ")}\ndef step(r):\n  "
  expect traced_file("{start}for k, v in parse(v).items(): r[k] = v") == "adds b; may add a"
  expect traced_file("{start}for k in parse(v): r[k] = 1; break") == "may add a, b"
}

test "the tests in a helper that's given the record decide what it returns" {
  helper = each(
    "if 'a' in x: return \{}\nreturn \{'a': 1}",
    "if 'a' in x: out = \{}\nelse: out = \{'a': 1}\nreturn out",
    "return \{**default(x)}",
  )
  body = each(
    "r.update(parse(r))",
    "return \{**parse(r), **r}",
    "new = parse(r)\nr.pop('z', 0)\nr.update(new)",
    "while True:\n  r.update(parse(r))\n  if c: break",
  )
  expect traced_with_parser(helper, body).starts_with("adds a")
}

test "two results of such a helper are told apart" {
  body = "old = default(r)\ndel r['a']\nnew = default(r)\nr.update({each("old", "new")})"
  expect traced_with_parser("pass", body)
    == if body.ends_with("(old)") { "needs a; removes a" } else { "needs a; may change a" }
}

test "what may be a copy of the record isn't taken for a helper's own dictionary" {
  expect traced_with_parser("return \{**x, 'a': 1}", "return parse(r, *v)")
    == "uncertain: line 3 passes the record to parse; "
      + "uncertain: line 3 returns something that isn't known to be the record"
}
