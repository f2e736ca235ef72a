// The stage, with everything that stands on it.
import ./duel
import ./hand
import ./picture
import ./scenery { Bolt, CoilFigure, Floor, PointsTag }
import ./sockets { SocketButtons }

const view_box: Text =
  "{-picture.width / 2.0} {-picture.height / 2.0} {picture.width} {picture.height}"

pub view Arena() {
  <div class="arena">
    <svg viewBox={view_box} aria-hidden="true">
      <Floor/>
      for arc in duel.board.arcs key arc.rank() { <Bolt arc={arc}/> }

      // A coil keeps its place in the list when it moves, so it slides to its new socket.
      for i, coil in duel.board.coils key i {
        <CoilFigure coil={coil} class.lifted={hand.lifted == coil.socket}/>
      }
      for arc in duel.board.arcs key arc.rank() { <PointsTag arc={arc}/> }
    </svg>
    <SocketButtons/>
  </div>
}
