# Specimen Field Tracer
Works out which record fields each cleaning step needs, adds and removes. It reports missing fields,
likely misspellings and values that are overwritten unread, and proposes a new order when moving a
step would supply a missing field. The steps are parsed with Python's `ast` module, and never run.

## Running it
Building needs Python 3.11 or later, and a C compiler. Keep the folder `main.foreign` beside the program.

    stet build
    tmp/main example/cleaning.py example/order.txt example/collection.csv

The three files are:
1. **The functions,** in one Python file. A step's first parameter is the record. It may change the
   record in place, or return it, a copy or a new dictionary.
2. **Their order,** with a function's name on each line. A `#` starts a comment, so a proposed order
   can be pasted in as it's printed.
3. **The column names,** in UTF-8. Give the collection itself, with a header that's separated by commas,
   semicolons, tabs or bars, or give a list with a name on each line. If the first line is exactly `sep=`
   and one of those separators, as Excel writes it, the next line is the header, even if it has one name.

The report lists what each step does, and then goes on like this:

    Missing fields
      look_up_family (step 3) needs "genus" at line 20.
        split_name (step 4) adds it, but too late.
        strip_spaces (step 2) is uncertain, and might add it.

    Likely misspellings
      tidy_collector (step 5) looks for "colector" at line 28, which nothing supplies.
        It's spelled like the column "collector".
        strip_spaces (step 2) is uncertain, and might add it.

    Overwritten unread
      set_country (step 6) overwrites "country" at line 33.
        Nothing has read the collection's own value.
        strip_spaces (step 2) is uncertain, and might read it.

    Proposed order
      translate_columns
      strip_spaces
      split_name  # moved from step 4
      look_up_family
      tidy_collector
      set_country

    3 problems found. There may be more in the uncertain steps: strip_spaces (step 2).

It exits with 0 if it found no problems, 1 if it found some, 2 if an input can't be used, and 3 if
the report couldn't be written.

In a proposed order, steps that may write the same field keep your order where the needs allow it. So a default stays behind
the step that finds the real value. "Check before you use it" lists steps that share a field and were swapped, unless that
supplies the field to one of them. A need is met by any value, so a step can still be left ahead of one that corrects its field.

## One collection
Steps that serve many collections test for their fields, as in `if old in r: r[new] = r.pop(old)`. With
`--this-collection`, every record is taken to start with exactly the columns, and a branch that no such record
can take is ruled out. It then counts for nothing in guarantees, missing fields, overwritten values and
proposals. "Steps" and "Likely misspellings" don't change, and a new section shows what was settled:

    Settled by this collection
      translate (step 1) finds "especie", "fecha".
      translate (step 1) doesn't find "altitud".
      translate (step 1) is sure to add "name", "date".

A step that's left with only branches that raise "refuses every record". Each order is judged by its own settled
tests, so trace a proposed one with the option too.

An uncertain step that may add or remove unknown keys unsettles the tests from there on. One that only rewrites
values under the record's own keys doesn't, as with `return {k: v.strip() for k, v in r.items()}`. It does if it goes on
to change that new dictionary, since that isn't followed. Unknown keys on a branch that's ruled out unsettle nothing.

## What it follows
It follows subscripts, `del`, `in` and the dictionary's methods through branches, loops, `try`, copies
of the record, and helpers in the same file. A key may be a string, a constant, or an item of a tuple,
list or dictionary that's written out and never changed.

A helper that returns written-out dictionaries needn't be given the record. Its keys count wherever those of a dictionary
that's written out in the step would, at the line where they go into the record:

    def parse_name(name):
        parts = name.split()
        return {"genus": parts[0], "epithet": " ".join(parts[1:])}

    def split_name(r):
        r.update(parse_name(r["name"]))  # adds "genus", "epithet"

A key that's in only some of its returns isn't guaranteed. The step stays uncertain if the helper computes a key, is
imported or decorated, or may return anything else. That includes None, and a dictionary that it fills key by key without
being given the record.

Reading a dictionary that neither came from the record nor becomes it needs no field, whether a helper returned it or the
step filled it. So a key that's missing from such a dictionary isn't reported.

A step is **uncertain** if it computes a key in any other way, or lets the record out of sight, as by
passing it to an imported function. So is one that may refuse a record that lacks a field, by a test that
can't be followed. Only the keys that such a step spells out are counted.

A step needs a field if it always raises or exits without it. Calling a helper in the file that always does so counts, however
deep. If the helper only may, and isn't given the record, a step that has looked for a field is uncertain.

A step also needs a field if any branch would crash without it, as on `r["a"]`, `r.get("a").strip()`,
`float(r.get("a"))` or `assert "a" in r`. It doesn't if it tests the field first, or has a handler that would
catch that crash. The None from `r.get("a")` or `r.pop("a", None)` counts on each branch that still holds it, whatever
other work comes between. NOTES.md has the details. These limits are worth knowing:
- Passing get's None to a function such as `re.sub` makes no need, though the function may crash on it.
- After `r = imported(r)` the step is uncertain, and no keys are counted through `r`, even written-out ones.
- After `v = r.get("a")`, a crash on `v` is missed if the step has written or removed "a" in between, or if it's in a
  helper that `v` is passed to.

## What's proved
Python turns each function into a graph of its branches, and the proofs start from those graphs. They
cover every graph, every order and every way through the branches, as long as the tracer itself doesn't
crash. Three gaps apply to all of the points below:
- That a graph matches your function is only tested.
- An uncertain step is taken to keep every field that it isn't seen to remove. If it really drops one, that
  field still counts as guaranteed, and a later step can fail with no problem reported.
- To "fail" here is to read or delete a missing field, crash on get's None or fail an assert, at a line that the graph
  marks as needing the field. Some real crashes aren't marked, and REVIEWS.md lists those that are known. An error
  that a step raises itself, or gets from a table of its own, isn't covered.

Within those limits, these are proved:
- **Branches that are ruled out.** With `--this-collection`, a record that starts with exactly the columns never takes
  one, in your order or a proposed one. That's checked on every call. The points below are then about the branches
  that are left.
- **Guarantees.** A step is only said to guarantee a field if every path through it writes the field or
  finds it there, and hands it on. A field that's treated as guaranteed at a step's turn is there,
  whichever branches the earlier steps took, and whether or not they name it.
- **Missing fields.** If a record can make a step fail for want of a field, that step and field are
  printed under "Missing fields". So if it finds no problems, no record can. Each finding there comes from
  the graph: a need that isn't guaranteed, a field that the step may have dropped itself, or a step that refuses
  every record. It can still be a false alarm, since the graph may have a path that no real record takes.
- **A proposed order,** as it's printed, contains every step exactly once, and supplies each known
  requirement before it's needed. In that order, no step fails for want of a field that it wasn't given.
  With `--this-collection`, that's checked on every call by tracing the order afresh, and so is that no step is
  found to refuse every record.
- **The output.** If tracing ends with exit code 0 or 1, the whole report was printed, on the columns and
  steps that were read, in the order that was read.
- **No false accusations of these kinds.** The search for misspellings never picks a column's name, and
  only suggests a column or a field that a step may add. The search for overwrites never picks a value
  that a later step is known to read in time. Finding those reads is only tested, and so is the wording of both.

## What's only tested
- **Turning Python into a graph, and marking steps uncertain.** test/against_python.py makes up
  thousands of steps, with written-out keys, constants, switches and computed keys. It runs those that
  aren't marked uncertain, and checks that they compute no key, and add, change, remove and need nothing
  that the report left out. It checks the guarantees of some uncertain ones too. test/out_of_sight.py does
  the same for a list of roundabout ways to copy the record or pass it on. test/guards.py runs steps that use
  `isinstance` or pick keys from a table, and expects exactly their real needs and guarantees.
- **Which fields a helper returns.** test/returned.py makes up helpers, and runs the steps that call them, with the same
  checks. It also expects the same findings, with and without `--this-collection`, as when a helper's branches are written
  out in the step. The line that's given for such a field is tested by examples.
- **Which dictionaries are the step's own.** test/own_dictionaries.py reads dictionaries of many origins and fates, and expects
  a need only of those that came from the record or become it.
- **Which crashes make a need,** other than by KeyError. test/refusals.py runs each known crash behind a list
  of branches, tests and handlers, and expects a need just where the step can fail. It also runs a list of
  common checks, and expects each step to need the field or be uncertain. test/stops.py does the same for helpers that raise
  or exit, and allows no uncertainty if they always do.
- **Following get's result through other work.** test/held_values.py makes up steps with loops, copies, removals and other
  assignments between a lookup and its use. It expects their real needs, and the same needs without the unrelated work.
- **That the tracer isn't too cautious,** and finds an order whenever there is one. test/pipelines.py
  runs made-up pipelines for real, in the given order and the proposed one. For simple steps, it also
  expects the first failure that's reported to be real. The search is compared with trying every order
  of up to seven steps. A search that takes too long is stopped, and the report says so.
  test/out_of_time.py checks that nothing else is printed.
- **That steps which write the same field keep their order.** Proposals for up to six steps are compared with every order.
- **Which tests `--this-collection` settles,** which steps refuse every record, and what uncertain steps unsettle.
  test/one_collection.py runs made-up pipelines for real, checks each field that's said to be there or absent
  between steps, and pastes each proposal back in. For steps that only test for fields, it expects exactly the real
  first failure. test/ruled_out.py checks that no real record takes a branch that's ruled out, in uncertain steps too.
  The search is compared with trying every order of up to six steps, and test/dozens.py gives it 40 to 150. It can
  give up on 70 steps if several of them may remove unknown keys.
- **Which values are overwritten unread.** test/overwrites.py follows each value down every branch of
  made-up pipelines that have no loops or helpers, and expects exactly the overwrites that happen.
- **Which names are misspellings.** They're compared with a plain model, for steps that use one field each.
- **Reading the column names.** Made-up headers and lists are written out, and read back.
- **By examples alone:** misspellings in a step that uses both names, reading the other files, most line
  numbers, explanations and the rest of the wording.
- **That the functions are never run,** also by examples. The Python that reads them is in a sandbox.

against_python.py, pipelines.py, one_collection.py, ruled_out.py, returned.py, held_values.py and overwrites.py take a seed, for a longer search:
`PROGRAM=$PWD/tmp/main test/pipelines.py 7`.
