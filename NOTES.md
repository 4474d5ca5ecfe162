# Notes

## Rules that must always hold
1. A field that's written on only some of the branches that can run is never treated as guaranteed.
2. If a step needs a field that isn't guaranteed when its turn comes, I'm told. A known crash for want of the field makes a
   need on any branch that isn't ruled out, unless a test or a handler excuses it. A raise or an exit only makes a need if
   every record without the field meets it, apart from the asserts and handlers that are listed below.
3. A proposed order contains every step exactly once.
4. A proposed order supplies each known requirement before it's needed. One that's proposed with `--this-collection` does so
   when it's pasted in and traced with that option.
5. A step that computes its keys, or that the tracer can't follow, is marked uncertain.
6. My cleaning functions are only read, and never run.
7. A branch is only ruled out if no record that starts with exactly the columns can take it.
8. Unrelated work between a get and its use doesn't change whether the step needs that field.

## Other rules
- A step is a top-level function. If it returns nothing, None or another constant, the record that it was given goes on,
  with its changes. It isn't taken to drop the record.
- The report says wherever an uncertain step's unknown keys could change the answer. Such steps alone don't change the exit code.
- The order may list a function twice. Each line is then a step of its own, and a proposed order has the function
  as often as the curator's did.
- Moving a step only "helps" when the new order meets every known requirement. So while some field has no
  supplier at all, nothing is proposed, though the report names late suppliers.
- A record may be empty. So a step that starts with `if not r: return` guarantees nothing.
- Only a test of that same field or a quiet `except KeyError` guards a read. So `r["a"] if "a" in r else r["b"]` needs "b",
  as `a.strip() if a else b.strip()` needs the second get's field. The report adds "on some branches".
  The tests are `"a" in r`, and whether `r.get("a")` is true, is None or equals a string. So is `isinstance` of
  it, with no default but None, and types among str, int, float, list and dict. If that fails, the field may still be there.
- The known crashes on get's None are an attribute, a subscript, arithmetic, an ordering, a loop over it, `in` it, and
  `float`, `int` or `len` of it. `(r.get("a") or r.get("b")).strip()` isn't one.
- The asserts that make a need on any branch are `assert "a" in r`, alone or joined to other tests by `and`.
- Get's None counts on each branch that still holds it. A test of get's result holds until the field may have been removed.
  The result of `r.pop("a", None)` counts as get's does, in crashes and in tests. Either is followed out of a helper that's
  given the record, but not into a list. One that's looked up in a loop that isn't unrolled isn't followed into the next
  turn, or past the failed test that ends a `while`.
- A branch that still holds the None after a test that isn't followed is excused for good, if another branch replaces it.
  So `if isna(v): v = 0` is a guard. A crash that can't be traced back to its lookup makes the step uncertain. That's so past
  seven copies of the record, where each such value that's held at once under one key counts as one, and for a variable that
  may hold any of some dozens of fields.
- A test that isn't followed excuses such a crash on both of its branches, until they meet again, if it's a test of the
  value or of anything worked out from it. One that is followed, such as `v != ""`, only does if it keeps None out.
- A handler excuses such a crash, or a raise, if it would catch it: by its class, one above it or a bare `except`. It's taken
  to if either class isn't one of Python's built-in ones. `suppress` and `finally: return` are handlers, but no other
  `with` is. For a crash, one that may raise or exit is no excuse, unless a handler further out deals with that.
- A read goes by the innermost handler that names KeyError or a class above it. If that has a `raise`, or a call that always
  stops the run, the read is a need on any branch.
- Passing the value to a function under a handler counts as a test of it, once the `try` is over. It does at once if
  a TypeError would be dealt with.
- Calling `sys.exit`, `exit`, `quit`, `os._exit` or `os.abort` counts as raising, wherever it's imported. So does calling a plain
  top-level function that always raises or exits, whatever its arguments and however deep. The line is that of the call, in
  the step or in a helper that it follows.
- A step is uncertain if it looks for a field, and may then raise by a test that isn't followed, as with
  `if missing: raise ValueError`, or call a function in the file that may raise or exit, however deep. Here a call is
  taken to run any function or method of that name, even a nested or decorated one.
- Conditions aren't compared with each other, and a module's constant never rules out a branch. That
  includes each item of its tuples, lists and dictionaries, with one exception.
- In a loop over a module's table that's written out and never changed, the strings that the loop takes from it
  are fixed, and so is `NAMES[old]` in a loop over `NAMES`. `==` and `!=` between two of them, or one and a
  written-out string, have their real outcome. So have `in` and `not in` against a written-out tuple or list of strings.
- A module's `SKIP = ("id",)` is a setting, and not a written-out tuple. So `k in SKIP` goes both ways, as `k == ID` does,
  and a key that it skips can still be called missing.
- A star import may replace any constant or function above it, so a step that relies on one is uncertain.
- A generator that uses the record makes a step uncertain, unless it goes straight to a function that's
  known to be done with it at once, such as `sum`, `list` or `join`.
- Any line inside a `try` may raise, and any `with` but `open` may swallow the exception.
- Printing or logging the record, or looping over it, counts as reading all of it, and isn't uncertain.
  But a step that lists the record's keys, and then fills any dictionary by keys that it computes, is.
- A logger is what `logging.getLogger` returns, or anything whose name ends in the word log, logger or logging.
- Decorated, imported, async and generator steps are uncertain, with no known keys. So is one that never
  returns, or that unrolls to over 50,000 operations. An eighth copy of the record on one path isn't followed.
- A step guarantees nothing if it uses a variable that holds the record on one branch, and a copy or anything
  else on another. Keys aren't counted through such a variable.
- A dictionary is the step's own if it neither came from the record nor is returned as it. Pouring it into the record doesn't
  change that. Reading it needs no field, and its tests aren't listed as settled. If the record's keys have been listed, one
  that's filled by computed keys is taken to come from the record. Letting an own one out of sight may make the step uncertain.
- A value is overwritten unread if every path through a step replaces or removes it, some path
  replaces it, and nothing may have read it. Neither `"a" in r` nor `len(r)` is a read. In an uncertain step,
  only a field that it names can count as read. A value that a step was given only counts as replaced if the
  step hands on another in its place, and the line is where that one is written. A write to a copy that goes
  nowhere replaces nothing. A default that can never be written isn't reported.
- A misspelling is a field that nothing supplies, or a new one that no other step names, that's close to
  one that is supplied. Case, accents and punctuation are ignored, and digits have to match. Names of 4
  to 7 letters may be one edit apart, and longer ones two, or one if the field is new. An edit adds,
  drops or changes a letter, or swaps two neighbors, and no letter is edited twice.
- A step that handles both spellings, as by renaming one to the other, isn't taken to misspell either,
  unless it needs the one that nothing supplies. Two steps that add two spellings are one problem.
- A proposal keeps pairs of steps in order where it can: first those that may both add a missing field, then those that may
  write the same field, those that share one, and uncertain ones. For the first two, it moves more steps if it has to.
  Otherwise it moves few, but not always the fewest.
- The search for an order stops after 10,000 dead ends or 30 seconds. Within that time, it searches again briefly for up to
  25 swapped pairs that may add a missing field, and 25 that may write any. So a badly shuffled order may keep a needless swap.
- If time runs out after an order is found, but before putting steps off has been tried too, that order is only proposed with
  `--this-collection`. The search may give up, and say so, but never wrongly says that no order exists.
- Column names are kept exactly, spaces included. If the first line has one name, so has every line.
  If a header has more than one kind of separator, the line under it settles which is meant.
  A header with a bare quote or CR-only line ends is refused, and so is a blank one under a `sep=` line.

### Helpers that return fields
- A helper's result counts as a written-out dictionary if the helper is a plain top-level function, and every way through it
  raises or returns one. That's `{…}`, `dict(a=…)`, such a helper's result, one of those joined by `|`, or a variable
  that's only given those and never changed. Any other result that goes into the record leaves the step uncertain, such as one
  that may be None or is filled by `out["genus"] = …`, unless the helper is given the record and followed line by line.
- A key that's in only some of the returns is one that the step may add. If the helper is given the record, its own tests
  decide which return is taken, as they would in the step. Any return is taken to be possible if the step loops over the
  result, and for a computed key. So it is for a key that would take the step past its 50,000 operations, or past seven
  copies of the record, where each result that may lack the key counts as one.
- A key may be a string that the helper is passed. Spreading a dictionary that isn't known is like a computed key. But if
  such a helper may be given the record by a call that isn't followed, none of its keys count.
- A result's keys, and its computed ones, also count at the line where it goes into a copy of the record. If the step
  hands on the variable that holds the result, it's the line that assigns that.
- The result doesn't count where a written-out dictionary wouldn't, as in `r.update(parse(x) if x else {})` or `r |= parts`.
  Nor does it if the call is outside any function, as in `DEFAULTS = defaults()`.

### With `--this-collection`
- The columns may have any values. At each point, inside a step too, a field is there,
  absent or unknown, going by all the branches that can run. Tracing goes on past a missing field, which stays as it was.
  So after `r["a"] = r["a"].strip()`, a missing "a" is there for the rest of that step, and still missing for later ones.
- `in` and `not in` are settled for a field that's there or absent. A followed test of `r.get("a")`, or a read under a quiet
  `except KeyError`, is settled only if it's absent. `setdefault` and an excused crash on get's None aren't tests.
  In a loop that isn't unrolled, a test is settled only if it goes the same way on every turn.
- A proposal's warnings still go by all branches, even those that are ruled out.
- After `if "a" not in r: raise`, with "a" absent, the rest of the step is ruled out, so a later `r["b"]` in it needs nothing.
  But each field without which the step always raises or fails an assert is still reported.
- A step needs an unknown field if the branches that are left always raise without it.
- If a step may add keys that aren't known, no test is settled by a field's absence, in that step or after it, until a
  later step removes the field. If it may remove such keys, none is settled by its presence, until a later step writes it.
  A step that can't be followed may do both. Guarantees pass through either kind. Inside a branch of a later step's own
  test of the field, it's known again.
- An uncertain line on a branch that's ruled out unsettles nothing, and no finding says that it might add or read a field.
  The step is still listed as uncertain. So `if "a" not in r: r.update(f())` unsettles nothing if "a" is there. But
  `if "a" in r: r.update(f())` does even if "a" is absent, since absence settles no test in that step.
- `r[k] = …` in a loop over the record's keys or items unsettles nothing, unless a named field may be removed first. The
  loop may be over a `list`, `sorted` or copy of them. Nor does an unfiltered `{k: … for k, v in r.items()}` that's returned
  or poured back into the record, unless the keys of either may change in between, or the step goes on to change it.
- "Settled by this collection" lists the fields of each step's settled tests that can run, and those that it guarantees
  only with the option, in the order that the step first names them. These aren't problems.
- A step "refuses every record" if settled tests leave it only branches that raise, and no field is reported missing for it.
  A handler that wouldn't catch the raise is no way out. That's one problem, listed at the step's turn, and an unmet
  requirement. Either way, it overwrites nothing, and later steps are traced as if its tests went both ways.
- A step that would guarantee a field if it ran elsewhere is a supplier.
  Nothing is proposed while a missing field has none, even if a move would rule out the branch that needs it.
  The fields that a supplier tests are each looked at alone, so one may count though no order gives it them all.
- Once some field has no supplier anywhere, "No column or step guarantees" lists each missing field that no step
  guarantees in my order, even one that a move would supply.
- The search tries to supply the missing fields before it tries to rule out the branches that need them. A proposal never
  makes a step drop a field that it needs itself, unless that's already reported for my order.
