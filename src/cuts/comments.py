"""A syntax tree has no comments, so this cut has nothing to do but be written out."""


def cuts(_tree):
    yield (0,), lambda: "dropped the comments and tidied the layout"
