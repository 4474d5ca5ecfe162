# Specimen Field Tracer
Works out which record fields each cleaning step needs, adds and removes. It reports missing fields,
likely misspellings and values that are overwritten unread, and proposes a new order when moving a
step would supply a missing field. The steps are parsed with Python's `ast` module, and never run.

## Running it
Building needs Python 3.11 or later, and a C compiler. Keep the folder `main.foreign` beside the program.

    stet build
    tmp/main example/cleaning.py example/order.txt example/collection.csv

The three files are:
1. **The functions,** in one Python file. A step's first parameter is the record. It may change the
   record in place, or return it, a copy or a new dictionary.
2. **Their order,** with a function's name on each line. A `#` starts a comment, so a proposed order
   can be pasted in as it's printed.
3. **The column names,** in UTF-8. Give the collection itself, with a header that's separated by commas,
   semicolons, tabs or bars, or give a list with a name on each line.

The report lists what each step does, and then goes on like this:

    Missing fields
      look_up_family (step 3) needs "genus" at line 20.
        split_name (step 4) adds it, but too late.
        strip_spaces (step 2) is uncertain, and might add it.

    Likely misspellings
      tidy_collector (step 5) looks for "colector" at line 28, which nothing supplies.
        It's spelled like the column "collector".

    Overwritten unread
      set_country (step 6) overwrites "country" at line 33.
        Nothing has read the collection's own value.
        strip_spaces (step 2) is uncertain, and might read it.

    Proposed order
      translate_columns
      strip_spaces
      split_name  # moved from step 4
      look_up_family
      tidy_collector
      set_country

    3 problems found. There may be more in the uncertain steps: strip_spaces (step 2).

It exits with 0 if it found no problems, 1 if it found some, 2 if an input can't be used, and 3 if
the report couldn't be written.

## What it follows
It follows subscripts, `del`, `in` and the dictionary's methods through branches, loops, `try`, copies
of the record, and helpers in the same file. A key may be a string, a constant, or an item of a tuple,
list or dictionary that's written out and never changed.

A step is **uncertain** if it computes a key in any other way, or lets the record out of sight, as by
passing it to an imported function. Only the keys that such a step spells out are counted.

## What's proved
Python turns each function into a graph of its branches. For every such graph:
- A field is only called guaranteed if every path through the step writes it or finds it there, and
  hands it on. A field that's written on only some branches never is.
- If any path drops a field, the step counts as one that may remove it. If any path raises KeyError
  for a field that the step wasn't given, the step counts as needing it.

Given what each step counts as needing, adding and removing:
- The requirements that are found unmet are exactly those that aren't guaranteed at the step's turn.
- A proposed order contains every step exactly once, and supplies each known requirement before it's needed.

## What's only tested
- Turning Python into a graph, and marking steps uncertain. One test makes up a thousand steps, runs
  the certain ones for real, and checks that they do nothing that the report left out.
- What a single read, write or copy does to a field, which the proofs take as given. Also that the
  tracer isn't too cautious: that a field written on every branch is guaranteed, for example.
- Collecting a step's effects field by field, including those on fields that it doesn't name.
- That an order is found whenever there is one. This is compared with trying every order of up to
  seven steps. A search that takes too long is stopped, and the report says so.
- Misspellings, overwritten values, reading the files and wording the report.
