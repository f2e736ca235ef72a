// The stage, with everything that stands on it.
import ./board { Board }
import ./picture
import ./scenery { Bolt, CoilFigure, Floor, PointsTag }

const view_box: Text =
  "{-picture.width / 2.0} {-picture.height / 2.0} {picture.width} {picture.height}"

pub view Arena(board: Board) {
  <div class="arena">
    <svg viewBox={view_box} aria-hidden="true">
      <Floor/>
      for arc in board.arcs key arc.rank() { <Bolt arc={arc}/> }

      // A coil keeps its place in the list when it moves, so it slides to its new socket.
      for i, coil in board.coils key i { <CoilFigure coil={coil}/> }
      for arc in board.arcs key arc.rank() { <PointsTag arc={arc}/> }
    </svg>
  </div>
}
