// The instructions: a short version for the side of the tray, and a full one for a dialog.
import icons { Icon }
import widgets/dialog
import widgets/shortcuts
import ../play/commands
import ../rules/lab { Method }
import ./laboratory { purpose, title }

pub view Steps() {
  <ol class="steps">
    <li>
      <b>"Mend."</b>
      " Join every shard into whole pots. The edges are worn, so there's more than one way."
    </li>
    <li>
      <b>"Test."</b>
      " Spend your lab hours on the shards that the rival reconstructions disagree about."
    </li>
    <li>
      <b>"Submit."</b>" Hand in the pots that are left, with the tests that rule out the rest."
    </li>
  </ol>
}

pub view Help() {
  var is_open = false

  <button class="ghost icon" aria-label="How to play" on.click={@is_open = true}>
    <Icon name={icons.circle_question_mark}/>
  </button>
  if @is_open {
    <dialog.Dialog class="help" aria-label="How to play" on.close={@is_open = false}>
      <div class="stack">
        <h2 tabindex="-1" autofocus>"How to play"</h2>
        <Steps/>
        <Guide/>
        <h3>"Keys"</h3>
        <p>"Tab to a shard and press Enter to select it. Its joins are then listed as buttons."</p>
        <shortcuts.Sheet commands={commands.all}/>
        <button class="primary" on.click={@is_open = false}>"Back to the tray"</button>
      </div>
    </dialog.Dialog>
  }
}

view Guide() {
  <h3>"Reading a shard"</h3>
  <ul>
    <li>
      "Each shard is half of a course, which is one ring of a pot. Its chalk dot only tells its ends apart."
    </li>
    <li>
      "A dark band is a base, and a pale band is a lip. A plain, flat collar could be a foot or a mouth."
    </li>
    <li>"A jagged edge has to be joined. A wide, smooth one may be a join or a rim."</li>
    <li>
      "Edges that fit the selected shard glow. A result turns a join green if it strengthens it, and dashed red if it rules it out, alone or together with others."
    </li>
  </ul>
  <h3>"The tests"</h3>
  <ul>
    for method in Method.all { <li><b>"{title(method)}. "</b>{purpose(method)}</li> }
  </ul>
  <h3>"Stars"</h3>
  <p>
    "You get one for the right pots, a second if your tests rule out every rival, and a third if the tests that you cite cost no more than the curator's own plan. That plan needs no luck, and always fits the budget."
  </p>
  <h3>"The Storeroom"</h3>
  <p>
    "Each crate is a new tray, which you can share by its code. You get one try at it, and a colleague only helps once you've built a reconstruction by hand. A crate that you throw out keeps its game and its stars, and its code brings it back."
  </p>
}
