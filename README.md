# Specimen Field Tracer
This command is for the curator of a biodiversity database who passes specimen records through dozens of small Python
cleaning functions, or steps. Before you load a new collection, it tells you whether your steps will find the fields
that they need.

It works out which fields each step needs, adds and removes. It reports missing fields, likely misspellings and values that
are overwritten unread, and proposes a new order when moving a step would supply a missing field. Your steps are only
parsed, and never run.

## Running it
To build it, you need Stet, Python 3.11 or later, and a C compiler. If you move the program, keep the folder
`main.foreign` beside it. These commands build it, and trace an example that has three mistakes:

    stet build
    tmp/main example/cleaning.py example/order.txt example/collection.csv

That prints:

    6 steps, 4 columns

    Steps
      1. translate_columns
           needs "especie", "provincia"
           adds "scientificName", "stateProvince"
           removes "especie", "provincia"
      2. strip_spaces (uncertain)
           uncertain: line 16 writes a key that it computes
      3. look_up_family
           needs "genus"
           adds "family"
      4. split_name
           needs "scientificName"
           adds "genus", "specificEpithet"
      5. tidy_collector
           may read "colector"
           may change "colector"
      6. set_country
           adds "country"

    Missing fields
      look_up_family (step 3) needs "genus" at line 20.
        split_name (step 4) adds it, but too late.
        strip_spaces (step 2) is uncertain, and might add it.

    Likely misspellings
      tidy_collector (step 5) looks for "colector" at line 28, which nothing supplies.
        It's spelled like the column "collector".
        strip_spaces (step 2) is uncertain, and might add it.

    Overwritten unread
      set_country (step 6) overwrites "country" at line 33.
        Nothing has read the collection's own value.
        strip_spaces (step 2) is uncertain, and might read it.

    Proposed order
      translate_columns
      strip_spaces
      split_name  # moved from step 4
      look_up_family
      tidy_collector
      set_country

    3 problems found. There may be more in the uncertain steps: strip_spaces (step 2).

You give it three files:
1. **The functions** are in one Python file. A step's first parameter is the record. It may change the
   record in place, or return it, a copy or a new dictionary.
2. **The order** has a function's name on each line. A `#` starts a comment, so a proposed order
   can be pasted in as it's printed.
3. **The column names** are in UTF-8. Give the collection itself, with a header that's separated by commas,
   semicolons, tabs or bars, or give a list with a name on each line. If the first line is exactly `sep=`
   and one of those separators, as Excel writes it, the next line is the header, even if it has one name.

It exits with 0 if it found no problems, 1 if it found some, 2 if an input can't be used, and 3 if
the report couldn't be written.

In a proposed order, steps that may write the same field keep your order where the needs allow it. So a default stays behind
the step that finds the real value. "Check before you use it" lists steps that share a field and were swapped, unless that
supplies the field to one of them.

## When to use `--this-collection`
Use it when your steps serve many collections, and so test for their fields, as in `if old in r: r[new] = r.pop(old)`. The
tracer normally follows both branches of such a test, so it can't count on the new name, and calls it missing. That happens
to "scientificName" in this example, unless you give the option:

    tmp/main --this-collection example/shared.py example/shared_order.txt example/collection.csv

That prints:

    2 steps, 4 columns

    Steps
      1. translate_columns
           may read "especie", "altitud"
           may add "scientificName", "elevation"
           removes "especie", "altitud"
      2. find_genus
           needs "scientificName"
           adds "genus"

    Settled by this collection
      translate_columns (step 1) finds "especie".
      translate_columns (step 1) doesn't find "altitud".
      translate_columns (step 1) is sure to add "scientificName".

    No problems found.

With the option, every record is taken to start with exactly the columns, so leave it out if some records lack a column.
A branch that no such record can take is ruled out. It then counts for nothing in guarantees, missing fields, overwritten
values and proposals. "Steps" and "Likely misspellings" don't change. A step that's left with only branches that raise
"refuses every record", and one that may add or remove unknown keys unsettles the tests from there on.

Each order is judged by its own settled tests, so trace a proposed one with the option too.

## How it reads your steps
It follows subscripts, `del`, `in` and the dictionary's methods through branches, loops, `try`, copies
of the record, and helpers in the same file. A key may be a string, a constant, or an item of a tuple,
list or dictionary that's written out and never changed.

A step **needs** a field if any branch would crash without it, as on `r["a"]`, `r.get("a").strip()`,
`float(r.pop("a", None))` or `assert "a" in r`. It doesn't if it tests the field first, or has a handler that would catch
that crash, apart from the handlers that are listed under "Limits". A step also needs a field if it always raises or exits
without it, even through a helper in the file.

A step **adds** a field if every branch writes it, and otherwise only may add it. That includes the keys of a helper that
returns written-out dictionaries, which count at the line where they go into the record:

    def parse_name(name):
        parts = name.split()
        return {"genus": parts[0], "epithet": " ".join(parts[1:])}

    def split_name(r):
        r.update(parse_name(r["name"]))  # adds "genus", "epithet"

A step is **uncertain** if it computes a key in any other way, or lets the record out of sight, as by
passing it to an imported function. So is one that may refuse a record that lacks a field, by a test that
can't be followed. Only the keys that such a step spells out are counted. NOTES.md has the details of all these rules.

## Limits
A limit that's marked **missed** gives "No problems found." for a run that fails. A **false alarm** calls a field missing
though the run works, and that can keep an order from being proposed.

1. **Missed:** A raise or an exit makes no need unless every record without the field meets it. So
   `if r["name"] and "lat" not in r: die(…)` makes none, and nor does `assert r.get("lat")` on a branch. A read of
   `r["lat"]` there would.
2. **Missed:** Get's None isn't followed into a function, a tuple or another field, or past a write or removal of its own
   field. So `parse_name(r.get("a"))` and `re.sub(…, r.get("a"))` make no need. Nor do `a, b = r.get("a"), r.get("b")` or
   `r["b"] = r.get("a")`, whatever crashes later.
3. **Missed:** Some other crashes for want of a field aren't known. They include `float(r.get("a", ""))`,
   `f"{r.get('a'):.4f}"`, `x, y = r.get("a")`, `r.get("a", r.get("b")).strip()`, and the use of a variable that's only
   assigned under `if "a" in r`. A test that isn't followed excuses a crash, even if it lets None through as
   `v not in ("", "NA")` does.
4. **Missed:** An uncertain step is taken to keep the fields that it isn't seen to remove, even after
   `return {k: r[k] for k in KEEP}` or `return {"id": r["id"], **computed}`. After `r = imported(r)`, no keys are counted
   through `r`. The report does name these steps as uncertain, and says which fields to check that they keep.
5. **Missed:** A key that's missing from a dictionary of the step's own isn't reported, as in `parse_name(name)["genu"]`.
6. **False alarm:** Two handlers that do catch a KeyError still leave the need: `finally: return r`, and an `except ValueError`
   around a helper that turns the KeyError into a ValueError. A handler also has to name KeyError or a class above it plainly,
   and not as `builtins.KeyError` or through a constant.
7. **False alarm:** Some guards aren't followed. `if r.get("a", "").strip(): r["a"] = r["a"].title()` needs "a".
   `if parts: r.update(parts)` guarantees nothing, even if a helper always returns the same keys. Nor does a rename under
   `try` with `except KeyError: pass`, even with `--this-collection`.
8. **Not reported, though the run works:** A step that tests for a field may run before the step that adds it, and so do
   nothing. A need is met by any value, so a step may run before one that corrects its field. A misspelling is hidden if two
   steps both add it, or one that's listed twice does.
9. **Slow:** With `--this-collection`, a table of renames that checks for clashes, as by `if new in r: raise`, is slow if a
   field is missing. 200 names take 10 or 20 seconds and 400 up to two minutes, which the search's time limit doesn't cut
   short. The search can also give up on 70 steps if several of them may remove unknown keys.

## What's proved
Python turns each function into a graph of its branches, and the proofs start from those graphs. They
cover every graph, every order and every way through the branches, as long as the tracer itself doesn't
crash. Three gaps apply to all of the points below:
- That a graph matches your function is only tested.
- An uncertain step is taken to keep every field that it isn't seen to remove.
- To "fail" here is to read or delete a missing field, crash on get's None or fail an assert, at a line that the graph
  marks as needing the field. "Limits" lists the real crashes that are known not to be marked. An error
  that a step raises itself, or gets from a table of its own, isn't covered.

Apart from those gaps, these are proved:
- **A branch that's ruled out can't be taken.** With `--this-collection`, a record that starts with exactly the columns never
  takes one, in your order or a proposed one. That's checked on every call. The points below are then about the branches
  that are left.
- **A guarantee holds.** A step is only said to guarantee a field if every path through it writes the field or
  finds it there, and hands it on. A field that's treated as guaranteed at a step's turn is there,
  whichever branches the earlier steps took, and whether or not they name it.
- **A missing field is reported.** If a record can make a step fail for want of a field, that step and field are
  printed under "Missing fields". So if it finds no problems, no record can. Each finding there comes from
  the graph: a need that isn't guaranteed, a field that the step may have dropped itself, or a step that refuses
  every record. It can still be a false alarm, since the graph may have a path that no real record takes.
- **A proposed order works.** As it's printed, it contains every step exactly once, and supplies each known
  requirement before it's needed. In that order, no step fails for want of a field that it wasn't given.
  With `--this-collection`, that's checked on every call by tracing the order afresh, and so is that no step is
  found to refuse every record.
- **The report is whole.** If tracing ends with exit code 0 or 1, the whole report was printed, on the columns and
  steps that were read, in the order that was read.
- **Some false accusations are never made.** The search for misspellings never picks a column's name, and
  only suggests a column or a field that a step may add. The search for overwrites never picks a value
  that a later step is known to read in time. Finding those reads is only tested, and so is the wording of both.

## What's only tested
- **A step's graph matches its code.** Thousands of made-up steps are run for real. Each has to be marked uncertain, or
  else compute no key, and add, change, remove and need nothing that the report left out. For lists of common guards,
  handlers, crashes on get's None and helpers that stop the run, the needs have to be just the real ones.
- **The tracer isn't too cautious.** Made-up pipelines are run for real, in the given order and the proposed one. For simple
  steps, the first failure that's reported has to be real.
- **An order is found whenever there is one,** and keeps steps that write the same field in order. The search is compared
  with trying every order of up to six or seven steps. A search that takes too long is stopped, and the report says so.
- **`--this-collection` settles the tests that it should.** What it says is there, absent, ruled out or refused is compared
  with real runs, and its proposals are pasted back in.
- **The right values are called overwritten, and the right names misspelled.** Both are compared with plain models. Those
  cover steps without loops or helpers for overwrites, and steps that use one field each for misspellings.
- **The column names are read as they were written.** Made-up headers and lists are written out, and read back.
- **The rest is tested by examples alone.** That includes reading the other files, most line numbers, the wording, and that
  your functions are never run. The Python that reads them is also in a sandbox.

`stet prove` checks the proofs, and `stet test --scripts` runs all of the tests. A script in test/ that makes up steps takes a
seed, for a longer search: `PROGRAM=$PWD/tmp/main test/pipelines.py 7`.
