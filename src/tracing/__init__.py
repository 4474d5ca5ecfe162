"""Turns Python functions into graphs of what they do to a record."""
