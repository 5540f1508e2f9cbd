"""Each kind of cut has a module, whose `cuts(tree)` yields pairs of a position and a function.

Positions are tuples of integers, and rise. The function edits the tree and returns a description.

Every statement has an `origin`, which is its place in the original script, or None if a cut made it
up. Errors are blamed on origins, so no cut may move code that can raise one into a statement with
another origin.

A statement that `is_kept` is left alone, since such a cut would be refused. Those around it are kept too.
"""
