# Notes

## Open questions about the spec
- The spec doesn't say how a step is called. A step is taken to be a top-level function whose first
  parameter is the record. If it returns a dictionary, that is the next step's record. If it returns
  nothing, the record that it was given goes on, with its changes.
- What may be assumed of an uncertain step? Only the keys that it spells out count towards
  guarantees and orders. The report says wherever its other keys could change the answer.

## Rules that must always hold
1. A field that's written on only some branches is never treated as guaranteed.
2. If a step needs a field that isn't guaranteed when its turn comes, I'm told.
3. A proposed order contains every step exactly once.
4. A proposed order supplies each known requirement before it's needed.
5. A step that computes its keys, or that the tracer can't follow, is marked uncertain.
6. My cleaning functions are only read, and never run.
