// A version of the script, and the places of its statements.

// Where a statement starts. Lines count from 1, and columns are bytes from 0, as in Python's ast.
pub data Place { line: Int, column: Int }
