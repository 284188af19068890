# The parsers use only Python's standard library.
