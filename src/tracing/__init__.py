"""Turns Python functions into graphs of what they do to a record.

Start at steps.trace_step. Its Tracer walks a function's syntax, with a part in a module of its own for each subject, such
as calls.py or loops.py. It adds nodes to a graph.Graph as it goes, and values.py has what it knows of each expression.
Then finishing.py makes the passes that need the whole graph.
"""
