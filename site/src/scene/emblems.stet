// Pictures of the equipment, as SVG paths in a box of 24 by 24. The views, the map and the list of
// equipment all use them.
import ../rules/school { Equipment }

pub data Layer { path: Literal, color: Literal }

fn layer(color: Literal, path: Literal) -> Layer { Layer { path, color } }

pub fn layers_of(equipment: Equipment) -> List<Layer> {
  match equipment {
    :prism => [
      layer("#ff5d73", "M13 11L24 6v4z"),
      layer("#ffd24a", "M13 11l11-1v4z"),
      layer("#4fd18b", "M13 11l11 3v4z"),
      layer("#8fdcff", "M10 3l9 18H1z"),
      layer("#e6f8ff", "M10 3L7 21H1z"),
    ]
    :lens => [
      layer("#c98a4b", "M15 13l8 7-3 3-7-8z"),
      layer("#ffd24a", "M1 10a9 9 0 1 0 18 0a9 9 0 1 0-18 0"),
      layer("#a5e4ff", "M3.5 10a6.5 6.5 0 1 0 13 0a6.5 6.5 0 1 0-13 0"),
      layer("#ffffff", "M5 10a5 5 0 0 1 5-5v2a3 3 0 0 0-3 3z"),
    ]
    :battery => [
      layer("#d8dce8", "M9 1h6v4H9z"),
      layer("#4fd18b", "M5 4h14v19H5z"),
      layer("#fff3b0", "M14 6l-6 9h3.5L10 21l6-9h-3.5z"),
    ]
    :magnet => [
      layer("#ff5d73", "M2 2h7v11a3 3 0 0 0 6 0V2h7v11a10 10 0 0 1-20 0z"),
      layer("#e9ecf5", "M2 2h7v5H2zM15 2h7v5h-7z"),
    ]
    :bulb => [
      layer("#ffe066", "M8 17c0-3-4-4-4-8.5a8 8 0 0 1 16 0C20 13 16 14 16 17z"),
      layer("#aab1c6", "M8 18h8v3l-2 2h-4l-2-2z"),
      layer("#ffffff", "M7 9a5 5 0 0 1 5-5v2a3 3 0 0 0-3 3z"),
    ]
  }
}
