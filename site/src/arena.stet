// The stage, with everything that stands on it.
import ./board { Board }
import ./current
import ./duel { Turn }
import ./hand { Preview }
import ./harp
import ./picture
import ./scenery { Bolt, CoilFigure, Floor, LostTie, Payout, PointsTag, Ripple, Trace }
import ./sockets { SocketButtons }
import ./tags
import ./verdict { Banner }
import ./web { Coil }

const view_box: Text =
  "{-picture.width / 2.0} {-picture.height / 2.0} {picture.width} {picture.height}"

live web_tags = tags.place(current.board.arcs, current.board)

pub view Arena() {
  <div class="arena">
    <svg viewBox={view_box} aria-hidden="true">
      <Floor/>
      for tie in hand.ties key tie.loser.rank() { <LostTie arc={tie.loser}/> }
      for arc in current.board.arcs key arc.rank() {
        <Bolt arc={arc} class.doomed={hand.doomed.has(arc)} class.spotlit={harp.spotlit == arc}/>
      }

      // A coil keeps its place in the list when it moves, so it slides to its new socket.
      for i, coil in current.board.coils key i {
        <CoilFigure coil={coil} class.lifted={hand.lifted == coil.socket}/>
      }
      for tag in @web_tags key tag.arc.rank() {
        <PointsTag tag={tag} class.doomed={hand.doomed.has(tag.arc)}/>
      }
      if current.duel.turns.last() is some(turn) {
        played = current.duel.turns.size
        <Aftermath key={played} before={current.duel.rewound_to(played - 1).board()} turn={turn}/>
      }
      if hand.preview is some(preview) { <Forecast preview={preview}/> }
    </svg>
    <SocketButtons/>
    if current.has_verdict { <Banner/> }
  </div>
}

// Shows where the last move landed, the arcs that it broke, and the points that were then scored.
view Aftermath(before: Board, turn: Turn) {
  for arc in before.arcs_missing_from(turn.board) key arc.rank() {
    <Trace arc={arc} class.broken={true}/>
  }
  <Ripple coil={Coil { socket: turn.move.target(), owner: turn.player }}/>
  for arc in turn.board.arcs key arc.rank() {
    if arc.owner() == turn.player.rival() { <Payout arc={arc}/> }
  }
}

// Shows the coil where it's aimed, and the arcs that would form.
view Forecast(preview: Preview) {
  // Its tags fit around those of the web, which stay where they are.
  live standing = @web_tags.filter(tag => not hand.doomed.has(tag.arc))
  live fresh_tags = tags.place(hand.fresh, preview.board, standing: @standing, lifted: hand.lifted)

  for arc in hand.fresh key arc.rank() { <Trace arc={arc} class.planned={true}/> }
  <CoilFigure
    coil={Coil { socket: preview.move.target(), owner: current.duel.to_move() }}
    class.ghost={true}
  />
  for tag in @fresh_tags key tag.arc.rank() { <PointsTag tag={tag} class.planned={true}/> }
}
