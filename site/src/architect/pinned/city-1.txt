, , , , , , , , , , , , , , , , , , , , , , , , , , , , , , , ,
  w w - w w w w - w w - w w - w w w w - w w - w w w - w w - w
,w. .w. . .|4 4 4 4 4 4|. .w. . .|# . # . . . .|. . # . .w. .w,
            r r r r r
,w. .w. # .|. . . . .r3|. .w. . #|. J . . . . .|. . . . .w. .w,
  - D       p p   p     D -                               D -
,|. . . . .w. .p. .p.r2|. . . . .|# . . . # . .d. . . # . . .|,
                p
,w. # . # .w.p. . .p*r1|. # # . #|# O . . # # .|. . . . . . .w,
              p p p p
,w. . . . .|. . . . . .d. . . . .|. . . . . . .|. # . # . . .w,

,|. . . . .d. . . . . .|. . . . .|. . . . . . .|. . . . . . .|,
  - - - - - - - D w w - - - w w D - d - - - - d - w w - - - -
,w. . . . . . . . . . .w. . . . . . . . .w. . . . . . . . . .w,

,w. . . . . . . . . . .w. . . . . . . . .w. . . . . . . . . .w,
  - w w - D - w w - - - w w - - - - - - - w w - d - - d - w w
,w. . . . . .d. . . . . . .|. . . . . .|. . . . . .|. . . . .w,

,w. . . . . .|. . . . . . .|. . . . . .d. . # . . .|. . . # .w,
                  p     p         p     p p p p         p p p
,|. . # . . .w. . . . . . .w. . .p. . .w. .p. . .r1|1r.p* . .|,
                p     p       p               p p       p p
,w# . . . . .w. . . . . . .w. . .p. . .w.p*p.p. .r2|2r.p. .p.w,
          - D       p   p     p           p   p
,w. . . .w. .|. . . . *p. .|. .p. . . .|. . . . .r3|3r. .p. .w,
                                        r r r r r     r r r r
,|# . # .w* .|# . . . . . #|. . . . . .|4 4 4 4 4 4|4 4 4 4 4|,
  w w - w w - w w - w w - w w w - w w - w w - w w - w w - w w
, , , , , , , , , , , , , , , , , , , , , , , , , , , , , , , ,
