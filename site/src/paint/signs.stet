// What's marked in the views and on the map, besides the school and the pupils.
import ../rules/grid { Square }
import ../rules/range { Range }

// The range is shown as dots, a refused square as a cross and a hinted one as a star.
pub data Signs { range: Range, refused: Square?, hinted: Square? }
