import ../architect/architect
import ../architect/layout { Scale }

// A name's dark edge is 1.5 pixels wide, and a dot's radius is 0.16 of a square.
test "every name is on the canvas and clear of every dot, from a phone's map to a large screen's" {
  school = architect.design(each(Scale.small, Scale.medium, Scale.large), 1)
  for (width, height) in [(378.0, 310.0), (402.0, 302.0), (670.0, 200.0), (1200.0, 700.0)] {
    sheet = Sheet(school.plan, width, height)
    rows = school.rooms.flat_map(room => room.squares()).map(square => sheet.middle(square).y)
    for room in school.rooms.filter(room => room.kind != :corridor) {
      (at, size) = place_for_name(sheet, school.plan, room)
      expect size / 2.0 <= at.y <= height - size / 2.0
      expect rows.all(y => (y - at.y).abs() >= size / 2.0 + 1.5 + 0.16 * sheet.size)
      expect room.left <= sheet.square_at(at.x, at.y).x < room.left + room.width
    }
  }
}
