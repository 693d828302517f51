// The Storeroom's own controls: the way to a new crate, and the list of those already opened.
import ../play/saves { total_stars }
import ../play/session
import ../rules/codes { CrateSize }
import ./stars { StarRow }

live crates = session.saves.value.listed_crates()
live open_code = if session.is_in_empty_storeroom { none } else { session.case.code() }

pub view StarTotal() {
  live total = total_stars(@crates)

  <span class="star-total" role="img" aria-label={@total.with_noun("star", "stars")}>
    <span class.earned={@total > 0}>"★"</span>" {@total}"
  </span>
}

pub view Shelves() {
  <section class="shelves" aria-label="Storeroom">
    if @open_code is some(code) {
      <div class="row"><h2>"Crate " <span class="code">{code.text()}</span></h2></div>
    }
    <div class="row" role="group" aria-labelledby="new-crate">
      <span id="new-crate" class="muted">"New crate"</span>
      for size in CrateSize.all {
        <button on.click={session.open_new_crate(size)}>{size.label}</button>
      }
    </div>
    if not @crates.is_empty() {
      <ol class="crates" aria-label="Your crates">
        for line in @crates key line.code.text() {
          <li>
            <button
              class="plain"
              aria-current={if @open_code == line.code { "true" }}
              on.click={session.open(:crate(line.code))}
            >
              <b>{line.code.text()}</b>
              if line.stars is some(stars) {
                <StarRow stars={stars}/>
              } else {
                <small>"Unfinished"</small>
              }
            </button>
          </li>
        }
      </ol>
    }
  </section>
}

pub view EmptyStoreroom() {
  <section class="sheet welcome">
    <h2>"Crates that nobody has opened"</h2>
    <p>"Choose a size, and you'll get a tray that you haven't seen. There's one try at each."</p>
    <ul>
      <li><b>"Small"</b>" has 8 or 10 shards, and an hour to spare."</li>
      <li><b>"Medium"</b>" has 12 shards, and an hour to spare."</li>
      <li><b>"Large"</b>" has 14 or 16 shards, and no time for a careless test."</li>
    </ul>
    <p>"A crate's code gives a friend the same shards, and the same originals."</p>
  </section>
}
