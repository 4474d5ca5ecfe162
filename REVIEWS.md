# Reviews
The bugs below have since been fixed, apart from the slow search, which is bug 4 at d96e6d1. Of the points for the owner,
these two have been: pop's None, and the proposal that swaps a default with the step that finds the real value.

## 2027-01-07, at f993854
Tried, on the built program:
- About 70 hand-written steps, each also run for real in Python.
- 2,000 made-up pipelines whose helpers return fields, with nested helpers, loops, `try` and changed results, with and
  without `--this-collection`. The 1,494 reports with no uncertain step were checked against real runs. None missed a
  KeyError, gave a false guarantee or proposed an order that fails. None of the 4,000 crashed.
- The functions of 310 files in Python's own library, as steps. None crashed, and the slowest took 11 s.
- 200 renamed columns with 60 steps in reverse, a helper with 500 returns, and tables of up to 20,000 rows. Each took under 4 s.
- 27 odd headers, pipes, a link, a file cut short, a full disk, an order listed twice, and a proposal pasted back in.

### Bugs, worst first
In each, the columns are `id,name`, and the order is the steps as they're written. No step is marked uncertain.
In 1 to 4, the program prints "No problems found." and exits with 0, with or without `--this-collection`.

**1. A crash on get's None is missed if another branch assigns the variable.**

    def s(r):
        lat = r.get("lat")
        if isinstance(lat, str):
            lat = lat.replace(",", ".")
        r["latitude"] = float(lat)

Every record raises TypeError, so "lat" should be under "Missing fields". That's rule 7 in NOTES.md, which also says that
such a variable is followed until the step writes or removes the field. The program says only `may read "lat"`.
With `pass` as the body of the `if`, it does report "lat". It also misses the crash with no variable, in
`(r.get("a") if r["id"] else r["name"]).strip()`.

**2. Some arithmetic on get's None makes no need.** Each of these is the whole body of a step:

    r["name"] += r.get("author")
    r["lon"] = -r.get("west")
    r["lon"] = r.get("west") % 360

Every record raises TypeError, and NOTES.md lists arithmetic among the known crashes. So "author" or "west" should be
missing. The program says only "may read", and proposes nothing when a later step adds "west". It does report
`r["name"] = r["name"] + r.get("author")` and `0 - r.get("west")`. It also misses `v = r.get("n"); v += 1`, and the
ordering `1 <= 2 <= r.get("a")`.

**3. A crash on get's None is missed if a helper that's given the record does the `get`.**

    def field(r, k):
        return r.get(k)

    def s(r):
        r["x"] = field(r, "author").strip()

Every record raises AttributeError, so "author" should be missing. README.md says that the dictionary's methods are
followed through helpers, and NOTES.md only excepts a None that goes into one. The program says `may read "author"`.

**4. An `except KeyError` that calls `sys.exit` hides the need, on a branch.**

    import sys

    def s(r):
        if r["name"]:
            try:
                r["full"] = r["name"] + " " + r["author"]
            except KeyError:
                sys.exit("no author")

Each record that has a name stops the run, so "author" should be missing. By NOTES.md only a quiet handler guards a read,
and `sys.exit` counts as raising. The program says `may read "author"`. With `raise SystemExit(…)`, it reports the need.

**5. A read of a helper's result is taken for a need of the record, and a harmful order follows.**

    def parse_name(name):
        if not name:
            return {}
        return {"genus": name.split()[0]}

    def s1(r):
        parts = parse_name(r["name"])
        if parts:
            r.update(parts)
            r["initial"] = parts["genus"][0]

    def s2(r):
        r["genus"] = r.get("genus", "").upper()

No record can fail, and s1 never reads the record's "genus" or removes anything. So there should be no problem and no
proposal. The program exits with 1, and says both `s1 (step 1) needs "genus" at line 10, on some branches` and that it "may
have dropped it by then". It proposes s2 before s1, with no warning. That changes the genus of "Aus bus" from "AUS" to "Aus",
and can't affect `parts`. Without s2, it says `No column or step guarantees "genus"`, which blocks the proposal for a real
gap elsewhere. A dictionary that the step fills itself, from `parts = {}`, gets the same two findings.

### For the owner to decide
These follow NOTES.md or aren't covered by it, but could hurt. In the first five, the program exits with 0, and the real run fails.
- **A get that's passed to a helper.** With the ticket's `parse_name`, `r.update(parse_name(r.get("nombre")))` crashes on every
  record that lacks "nombre". The step used to be uncertain. Now it isn't, so nothing warns of it.
- **A check on a branch.** Under `if r["name"]:`, neither `if "author" not in r: raise KeyError("author")` nor
  `assert r.get("author")` makes a need. A bare `r["author"]` there does, so adding the check hides the problem.
- **Other crashes on None** make no need: `float(r.pop("lat", None))`, `f"{r.get('lat'):.4f}"`, `a, b = r.get("xy")`
  and `r.get("a", r.get("b")).strip()`.
- **An uncertain step is taken to keep the fields that it plainly drops.** After `return {k: r[k] for k in KEEP}`, where KEEP is
  `("id", "name")`, a later need of the column "country" isn't a problem. The same goes for
  `return {"id": r["id"], **parse(…)}` if the helper computes one key. "Steps" does say to check that it keeps "country".
- **A misspelled key of a helper's result,** as in `parts["genu"]`, isn't reported, though the keys are known.
- **False alarms on common guards.** `if r.get("a", "").strip(): r["a"] = r["a"].title()` needs "a". And
  `if parts: r.update(parts)` guarantees nothing, even if the helper always returns the same keys. Either can block a proposal.

## 2027-01-07, at d96e6d1
The code is the same as in the review above, whose findings aren't repeated. Tried, on the built program:
- About 120 hand-written pipelines, each also run for real in Python. They cover refusals, variables that hold a `get`,
  overwritten values, misspellings, the choice between proposals, and constants that other code changes.
- 3,000 made-up pipelines that mix copies, `finally`, `suppress`, `:=`, table loops and helpers that are given the record, with
  and without `--this-collection`. None of the 6,000 runs crashed. The 2,756 reports with no uncertain step were checked against
  real runs, and none missed a KeyError or wrongly said that a step refuses every record. All 177 of their proposals worked.
  Where 35 said that no order exists, every order was traced, and none worked.
- Six ways to rename columns by a table, with 300 and 1,000 names and 30 later steps. Apart from bug 4, each took under 20 s.
- 12 more headers and lists, with byte-order marks, `sep=`, CRLF and two kinds of separator.

### Bugs, worst first
In each, the columns are `id,name`, and the order is the steps s1, s2 and so on. No step is marked uncertain.
All but 4 are the same with or without `--this-collection`.

**1. A step that stops the run through a small helper is passed as fine.**

    import sys

    def die(message):
        sys.exit(message)

    def s1(r):
        if "lat" not in r:
            die("no latitude")

    def s2(r):
        r["lat"] = "9.9"

The first record ends the run. By NOTES.md, `sys.exit` counts as raising, and a step is uncertain if it looks for a field and
may then call a function in the file that may raise. So s1 should need "lat", or at least be uncertain. The program lists
nothing under s1, prints "No problems found." and exits with 0. With `sys.exit` in s1 itself, it reports "lat" and proposes s2
first. With `raise` in `die`, s1 is uncertain. These get "No problems found." too:
- `try: lat = r["lat"]`, with `except KeyError: die("no latitude")`.
- A call of `reject(…)`, which calls a `die` that has a plain `raise ValueError`.
- `sys.exit` in s1 itself, if `import sys` is inside s1.

**2. A crash on get's None is missed if a loop, or the removal of another field, comes between.** Each of these is a step's body,
and `tidy` is `def tidy(word): return word.strip(".")`:

    author = r.get("author")
    words = [tidy(w) for w in r["name"].split()]
    r["full"] = " ".join(words) + " " + author

    r["full"] = r.get("author") + " ".join([w for w in r["name"].split()])

    r["full"] = r.get("author") + r.pop("name")

    lat = r.get("lat")
    del r["id"]
    if lat != "":
        r["latitude"] = float(lat)

Every record raises TypeError, so "author" or "lat" should be missing, by rule 7. NOTES.md only stops following a variable at a
write or removal of that field, or at a loop that may remove one, and these have neither. The program says "may read", prints
"No problems found." and exits with 0. It does report the first with `w.strip(".")` for `tidy(w)`, the second with its operands
swapped, and the last without the `del`. It also misses the first if the loop only calls `pop` on a list of words.

**3. A guarded read is called a need if a loop, a copy or another field's removal comes between. That blocks proposals.**

    def s1(r):
        lat = r.get("lat")
        lon = r.get("lon")
        if lat:
            r["latitude"] = r.pop("lat")
        if lon:
            r["longitude"] = r.pop("lon")

    def s2(r): r["family"] = r["genus"]
    def s3(r): r["genus"] = r["name"].split()[0]

s1 can't fail, and README.md says that a step doesn't need a field that it tests first. So "genus" should be the one problem,
with s1, s3, s2 proposed. The program says `s1 (step 1) needs "lon" at line 7, on some branches`, and proposes nothing, since
`No column or step guarantees "lon"`. It's right if the second `get` is moved down to its `if`. The same false need follows
from `out = dict(r)` between a `get` and its test, or from a loop over `r["name"].split()`, even one whose body is `pass`.

**4. With `--this-collection`, a renaming step that checks for clashes takes minutes if a field is missing.**

    NAMES = {"old0": "new0", "old1": "new1", …}  # written out, up to "old399"

    def s1(r):
        for old, new in NAMES.items():
            if old in r:
                if new in r: raise ValueError(new)
                r[new] = r.pop(old)

    def s2(r): r["x"] = r["new0"]

It should take seconds. It takes under 2 s without the option, without the `raise` line, or if "old0" is a column. As it stands,
100 names take 3 s, 200 take 18 s, 300 take 55 s and 400 take nearly two minutes. Nothing is printed meanwhile, and the search's
limit of 30 seconds doesn't stop it. The answer is right in the end. `assert new not in r` is as slow. A table of the
spellings that many collections use for their columns could well be that long.

**5. A write to a helper's own dictionary is reported as an overwritten field.**

    import json

    def properties(r):
        props = {"name": "unknown"}
        props["name"] = r["name"]
        return json.dumps(props)

    def s1(r):
        r["properties"] = properties(r)

`props` never becomes the record or goes into it, and the record's "name" is never written. So there should be no problem.
The program exits with 1, and says `s1 (step 1) overwrites "name"`, though "Steps" lists no write of "name".

### For the owner to decide
These follow NOTES.md or aren't covered by it, but could hurt.
- **A proposal can put a default ahead of the real value.** Take a step that needs "genus", then one with
  `if r["name"]: r["genus"] = …`, then one with `r.setdefault("genus", "unknown")`. The proposal is 3, 1, 2, so every record
  is looked up as "unknown". 2, 3, 1 also takes one move, and gets the real genus. The only warning is that two steps both use
  "genus", and there's none if the default was listed before the step with the real value.
- **A guarded step that runs too early isn't reported.** With `if "genus" in r: r["family"] = …` ahead of the step that adds
  "genus", no record gets a family, and no problem is found. `--this-collection` only adds that it "doesn't find" the field.
- **A misspelling is hidden if it's made twice.** `r["colector"] = r.get("colector", "").title()`, beside the column
  "collector", isn't reported if two steps do it, or if that one step is listed twice.
- **More crashes for want of a field make no need.** Each of these fails on every record, and no problem is found:
  - `float(r.get("lat", ""))`, which is a common way to write it.
  - `lat, lon = r.get("lat"), r.get("lon")`, and then `float(lat)`.
  - `lat = r.get("lat")`, and then `if lat not in ("", "NA"): float(lat)`.
  - `if "lat" in r: lat = r["lat"]`, and then any use of `lat`.
  - `r["genus"] = r.get("genero")`, and then `r["genus"].strip()` in a later step.
- **Renaming under `try` guarantees nothing,** even with `--this-collection`. After `try: r["sci"] = r.pop("name")` with
  `except KeyError: pass`, "sci" is called missing though "name" is a column, and no order is proposed.
- **Two handlers that do catch a KeyError still leave a need:** `finally: return r`, and an `except ValueError` around a helper
  that turns the KeyError into a ValueError. README.md says that a handler that would catch the crash removes the need.
