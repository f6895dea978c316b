# Fiddle Tune Notebook

A full-screen editor for fiddle tunes in letter notation.
