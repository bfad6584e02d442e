, , , , , , , , , , , , , , , , , , , ,
  w w - w w - w w - w w w w - w w - w
,w. . . . * .|. *w. # .|# . . . . . #w,
      p   p                       p
,w. . .p. . .|. .w. . .|.p. . . . . .w,
              D -                 p
,|. . . .p.p.|. . . . .|. . . .p. . .|,
      p                     p
,w. . . . . .|. . . # .|. .p. . . . .w,

,w. . . . . .|. . . . .|. . . . . . .w,

,|. . . . . .|. . . . .|. . . . . . .|,
  - D w w - - - w w D - w w - d - - -
,w. . . . . . . . . .d. . . . . . . .w,

,w. . . . . . . . . .w. . . . . . . .w,
  w - d - - - w w - - - - D w w - - -
,w. . . . .|. . . . . . .|. . . . . .w,

,w. . . . .|. . . . . . .d. . # . . .w,
                          p p p p
,|. # . # .|# O . . # # .|. . . .p.r1|,
                            p   p
,w. . . . .|# . . . # # .|.p. .p. .r2w,
  - D                         p   p
,w. .w. # .|. J . . . . .|*p. . . .r3w,
                          r r r r r
,|. .w. . .|# . # . . . .|4 4 4 4 4 4|,
  w w - w w w w - w w - w w w - w w -
, , , , , , , , , , , , , , , , , , , ,
