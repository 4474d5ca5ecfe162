# Only Python's standard library is needed.
# files: src/tracing
