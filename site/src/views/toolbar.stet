import icons { Icon }
import ../play/session

pub view Toolbar() {
  live is_joined = session.selected is some(shard) and session.bench.layout.piece_of(shard).size > 1

  <div class="row tools">
    <button
      disabled={session.selected is none}
      on.click={session.turn(session.selected else return)}
    >
      <Icon name={icons.rotate_cw}/>"Turn over"
    </button>
    <button disabled={not @is_joined} on.click={session.lift(session.selected else return)}>
      <Icon name={icons.hand}/>"Lift out"
    </button>
    <button class="ghost" disabled={not session.can_undo} on.click={session.undo()}>
      <Icon name={icons.undo_2}/>"Undo"
    </button>
    <button class="ghost" on.click={session.scatter()}>
      <Icon name={icons.shuffle}/>"Scatter"
    </button>
  </div>
}
