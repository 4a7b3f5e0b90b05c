# The older reader uses only Python's standard library.
# files: legacy/register_reader.py
