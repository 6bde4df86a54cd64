# boarddiff
Compares two revisions of a circuit board, given as KiCad XML netlists.
