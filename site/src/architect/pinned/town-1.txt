, , , , , , , , , , , , , , , , , , , , , , , , , ,
  w w - w w w w - w w w w - w w - w w w - w w - w
,w. . # . #|. .w. # .|. . . . . . .|# . . . . . #w,
                        p p           p
,w. . . J .|. .w. . .|. . . . . . .D. . .p. . . .w,
            - D             p               p
,|# . . . #|. . . . .w.p. . . .p. .w. . .p.p. . .|,
                                        p
,w# . . O #|. . . # .w. . . . . . .w. . . . . . .w,
                            p p       p
,w. . . . .|. . . . .|. . . . . . .|. . . . . . .w,

,|. . . . .d. . . . .|. . . . . . .|. . . . . . .|,
  - d - - - w w - - - - d w w - - - - w w - - - -
,w. . . . . . . . . . . .w. . . . . . . . . . . .w,

,w. . . . . . . . . . . .w. . . . . . . . . . . .w,
  - w w - - - - - w w - D - D - w w - - - d - w w
,w. . . . .d. . . . . . .|. . . . . .|. . . . . .w,

,w. . . # .w. . . # . . .d. . . # . .|. . . . . .w,
              p p p p p       p p p p
,|. . . . .|1r. . . .p. .|1r.p. .p. .|# # . # # .|,
                p p     p         p
,w. . . # .|2r.p.p. .p.p*|2r.p.p.p. .|. . . . . .w,
  D -               p                         - D
,w. .w. . .|3r. .p. . . .|3r. .p. .p*|# # . .w. .w,
              r r r r r r   r r r r r
,|. *w. . #|4 4 4 4 4 4 4|4 4 4 4 4 4|. . . .w* .|,
  w w - w w w w - w w - w w w - w w - w w - w w -
, , , , , , , , , , , , , , , , , , , , , , , , , ,
