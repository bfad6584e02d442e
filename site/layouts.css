/* Every screen size that the styles go by has its name here. A sheet serves one with a block such
   as `@variant upright { … }`, which the build turns into a plain media query. That's all that
   Tailwind is for, so this takes none of its styles or classes. */
@import "tailwindcss/utilities" source(none);

/* There are three layouts, and every screen has just one of them.

   desk      The views are above, and the map is between the pupils' pads. It needs 720 by 560, and
             is what the rules outside any block describe.
   upright   For a phone that's upright. The map is under the views, and the pads are under that.
   sideways  For a phone on its side, or any window that's too low for the desk. The map is in the
             middle, with a pupil's view and pad at each end, which needs a width of 568. */
@custom-variant upright (@media (width < 568px) or ((width < 720px) and (height >= 560px)));
@custom-variant sideways (@media (width >= 568px) and (height < 560px));

/* Each phone layout has a tighter form, which adds to it. The 660 is the height that the upright
   layout needs at its full size. */
@custom-variant short-upright { @variant upright { @media (height < 660px) { @slot } } }
@custom-variant small-sideways { @variant sideways { @media (width < 720px) { @slot } } }

/* Below its least height, a layout scrolls. The 553 chooses no layout, as 560 does. It's just the
   height of the smallest upright phone that the game has to fit, which is 360 by 553. The smallest
   on its side is 568 by 320. */
:root { --least-height: 560px }
@variant upright { :root { --least-height: 553px } }
@variant sideways { :root { --least-height: 300px } }

/* These are for what several layouts share. */
@custom-variant phone { @variant upright { @slot } @variant sideways { @slot } }
@custom-variant narrow-phone { @variant upright { @slot } @variant small-sideways { @slot } }
@custom-variant short-phone { @variant short-upright { @slot } @variant sideways { @slot } }

/* Some parts also give way by themselves, at the size where they'd stop fitting. */
@custom-variant toolbar-words-below (@media (1150px <= width < 1500px));
@custom-variant toolbar-without-words (@media (width < 1150px) or (height < 360px));
@custom-variant toolbar-squeezed (@media (width < 385px) or ((width < 720px) and (height < 560px)));
@custom-variant checklist-without-names (@media (width < 1000px));
@custom-variant status-in-two-lines (@media (width < 1270px));
@custom-variant status-in-small-print (@media (width < 850px));
@custom-variant map-without-key (@media (width < 1150px));
@custom-variant help-in-one-column (@media (width < 560px));

/* The 620 is the height that the desk needs for pads of full size, so it's to the desk what 660 is
   to the upright layout. */
@custom-variant small-pads { @variant phone { @slot } @media (560px <= height < 620px) { @slot } }
@custom-variant no-keyboard { @variant phone { @slot } @media (pointer: coarse) { @slot } }
