import icons { Icon }
import ../play/mending
import ../play/session

pub view Toolbar() {
  live is_joined = mending.selected is some(shard) and session.bench.layout.piece_of(shard).size > 1

  <div class="row tools">
    <button
      disabled={mending.selected is none}
      on.click={mending.turn(mending.selected else return)}
    >
      <Icon name={icons.rotate_cw}/>"Turn over"
    </button>
    <button disabled={not @is_joined} on.click={mending.lift(mending.selected else return)}>
      <Icon name={icons.hand}/>"Lift out"
    </button>
    <button class="ghost" disabled={not mending.can_undo} on.click={mending.undo()}>
      <Icon name={icons.undo_2}/>"Undo"
    </button>
    <button class="ghost" on.click={mending.scatter()}>
      <Icon name={icons.shuffle}/>"Scatter"
    </button>
  </div>
}
