# Reviews

## 2027-01-07, at f993854
Tried, on the built program:
- About 70 hand-written steps, each also run for real in Python.
- 2,000 made-up pipelines whose helpers return fields, with nested helpers, loops, `try` and changed results, with and
  without `--this-collection`. The 1,494 reports with no uncertain step were checked against real runs. None missed a
  KeyError, gave a false guarantee or proposed an order that fails. None of the 4,000 crashed.
- The functions of 310 files in Python's own library, as steps. None crashed, and the slowest took 11 s.
- 200 renamed columns with 60 steps in reverse, a helper with 500 returns, and tables of up to 20,000 rows. Each took under 4 s.
- 27 odd headers, pipes, a link, a file cut short, a full disk, an order listed twice, and a proposal pasted back in.

### Bugs, worst first
In each, the columns are `id,name`, and the order is the steps as they're written. No step is marked uncertain.
In 1 to 4, the program prints "No problems found." and exits with 0, with or without `--this-collection`.

**1. A crash on get's None is missed if another branch assigns the variable.**

    def s(r):
        lat = r.get("lat")
        if isinstance(lat, str):
            lat = lat.replace(",", ".")
        r["latitude"] = float(lat)

Every record raises TypeError, so "lat" should be under "Missing fields". That's rule 7 in NOTES.md, which also says that
such a variable is followed until the step writes or removes the field. The program says only `may read "lat"`.
With `pass` as the body of the `if`, it does report "lat". It also misses the crash with no variable, in
`(r.get("a") if r["id"] else r["name"]).strip()`.

**2. Some arithmetic on get's None makes no need.** Each of these is the whole body of a step:

    r["name"] += r.get("author")
    r["lon"] = -r.get("west")
    r["lon"] = r.get("west") % 360

Every record raises TypeError, and NOTES.md lists arithmetic among the known crashes. So "author" or "west" should be
missing. The program says only "may read", and proposes nothing when a later step adds "west". It does report
`r["name"] = r["name"] + r.get("author")` and `0 - r.get("west")`. It also misses `v = r.get("n"); v += 1`, and the
ordering `1 <= 2 <= r.get("a")`.

**3. A crash on get's None is missed if a helper that's given the record does the `get`.**

    def field(r, k):
        return r.get(k)

    def s(r):
        r["x"] = field(r, "author").strip()

Every record raises AttributeError, so "author" should be missing. README.md says that the dictionary's methods are
followed through helpers, and NOTES.md only excepts a None that goes into one. The program says `may read "author"`.

**4. An `except KeyError` that calls `sys.exit` hides the need, on a branch.**

    import sys

    def s(r):
        if r["name"]:
            try:
                r["full"] = r["name"] + " " + r["author"]
            except KeyError:
                sys.exit("no author")

Each record that has a name stops the run, so "author" should be missing. By NOTES.md only a quiet handler guards a read,
and `sys.exit` counts as raising. The program says `may read "author"`. With `raise SystemExit(…)`, it reports the need.

**5. A read of a helper's result is taken for a need of the record, and a harmful order follows.**

    def parse_name(name):
        if not name:
            return {}
        return {"genus": name.split()[0]}

    def s1(r):
        parts = parse_name(r["name"])
        if parts:
            r.update(parts)
            r["initial"] = parts["genus"][0]

    def s2(r):
        r["genus"] = r.get("genus", "").upper()

No record can fail, and s1 never reads the record's "genus" or removes anything. So there should be no problem and no
proposal. The program exits with 1, and says both `s1 (step 1) needs "genus" at line 10, on some branches` and that it "may
have dropped it by then". It proposes s2 before s1, with no warning. That changes the genus of "Aus bus" from "AUS" to "Aus",
and can't affect `parts`. Without s2, it says `No column or step guarantees "genus"`, which blocks the proposal for a real
gap elsewhere. A dictionary that the step fills itself, from `parts = {}`, gets the same two findings.

### For the owner to decide
These follow NOTES.md or aren't covered by it, but could hurt. In the first five, the program exits with 0, and the real run fails.
- **A get that's passed to a helper.** With the ticket's `parse_name`, `r.update(parse_name(r.get("nombre")))` crashes on every
  record that lacks "nombre". The step used to be uncertain. Now it isn't, so nothing warns of it.
- **A check on a branch.** Under `if r["name"]:`, neither `if "author" not in r: raise KeyError("author")` nor
  `assert r.get("author")` makes a need. A bare `r["author"]` there does, so adding the check hides the problem.
- **Other crashes on None** make no need: `float(r.pop("lat", None))`, `f"{r.get('lat'):.4f}"`, `a, b = r.get("xy")`
  and `r.get("a", r.get("b")).strip()`.
- **An uncertain step is taken to keep the fields that it plainly drops.** After `return {k: r[k] for k in KEEP}`, where KEEP is
  `("id", "name")`, a later need of the column "country" isn't a problem. The same goes for
  `return {"id": r["id"], **parse(…)}` if the helper computes one key. "Steps" does say to check that it keeps "country".
- **A misspelled key of a helper's result,** as in `parts["genu"]`, isn't reported, though the keys are known.
- **False alarms on common guards.** `if r.get("a", "").strip(): r["a"] = r["a"].title()` needs "a". And
  `if parts: r.update(parts)` guarantees nothing, even if the helper always returns the same keys. Either can block a proposal.
