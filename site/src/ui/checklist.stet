// The equipment to find, with the room that each piece is in.
import ../play/session
import ../scene/emblems

pub view Checklist() {
  <ul aria-label="Equipment">
    for piece in session.game.school.pieces() key piece.equipment {
      is_found = not session.game.now.missing.has(piece)
      <li class.found={is_found}>
        <svg viewBox="0 0 24 24" aria-hidden="true">
          for i, layer in emblems.layers_of(piece.equipment) key i {
            <path d={layer.path} fill={layer.color}/>
          }
        </svg>
        <div>
          <strong>{piece.equipment.title}</strong>
          <small>
            if is_found {
              "Found"
            } else {
              {session.game.school.room_at(piece.square)?.kind.title else ""}
            }
          </small>
        </div>
      </li>
    }
  </ul>
}
