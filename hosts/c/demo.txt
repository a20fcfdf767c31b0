With a drain at E             A  B  C  D  E
  start                       3  2  1  1  0
  This will settle.
  wave 1 fires A              0  3  2  1  1
  wave 2 fires B C            2  0  0  3  2
  wave 3 fires D              2  1  1  1  2
  times fired                 1  1  1  1  0
  It has settled.

Undo, and let Ada and Ben choose
  start                       3  2  1  1  0
  Ada fires A B D C           2  1  1  1  2
  Ben fires A                 0  3  2  1  1
  D can't fire next.
  They're apart, so someone has more to fire.
  Ada fires A B D C           2  1  1  1  2
  Ben fires A C D B           2  1  1  1  2
  Both have settled, with the same piles and counts.

With no drain                 A  B  C  D  E
  start                       3  2  1  1  0
  This won't ever settle.
  wave 1 fires A              0  3  2  1  1
  wave 2 fires B C            2  0  0  3  2
  wave 3 fires D E            3  2  1  1  0
  times fired                 1  1  1  1  1
  The last 3 waves repeat.

What if C were a drain?
  links: AB AC BD CD AE BE, drains: C
  start                       3  2  1  1  0
  This will settle.
  wave 1 fires A              0  3  2  1  1
  wave 2 fires B              1  0  2  2  2
  wave 3 fires D E            2  2  3  0  0
  times fired                 1  1  0  1  1
  It has settled.

Undo the avalanche, and the drain
  links: AB AC BD CD AE BE, drains: none
  start                       3  2  1  1  0
  This won't ever settle.
