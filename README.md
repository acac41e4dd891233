# labels
Builds and extends sets of short codes that stay far apart under substitutions, insertions and deletions, and reads damaged codes back without guessing.
