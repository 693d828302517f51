// The Storeroom's own controls: the ways to open a crate and to share it, and the list of those
// that have been opened and not thrown out.
import icons { Icon }
import widgets/toasts
import ../play/links
import ../play/navigation
import ../play/saves { ListedCrate }
import ../play/session
import ../rules/codes { Code, CrateSize }
import ./stars { StarRow }

live crates = session.saves.value.listed_crates()

pub view StarTotal() {
  live total = session.saves.value.total_stars()

  <span class="star-total" role="img" aria-label={@total.with_noun("star", "stars")}>
    <span class.earned={@total > 0}>"★"</span>" {@total}"
  </span>
}

pub view Shelves(open_code: Code?) {
  <section id="shelves" class="shelves" tabindex="-1" aria-label="Storeroom">
    if open_code is some(code) {
      <div class="row">
        <h2>"Crate " <span class="code">{code.text()}</span></h2>
        <button class="ghost" on.click={copy_link(code)}>
          <Icon name={icons.link}/>"Copy link"
        </button>
      </div>
    }
    <div class="row" role="group" aria-labelledby="new-crate">
      <span id="new-crate" class="muted">"New crate"</span>
      for size in CrateSize.all {
        <button id="new-{size.name}" on.click={navigation.go_to_new_crate(size)}>
          {size.label}
        </button>
      }
    </div>
    <CodeForm/>
    if not @crates.is_empty() {
      <ol class="crates" aria-label="Your crates">
        for line in @crates key line.code.text() {
          <Line line={line} is_open={line.code == open_code}/>
        }
      </ol>
    }
    if links.is_code_refused {
      <p id="refusal" role="alert">"That isn't a crate's code. One looks like M-4821."</p>
    }
  </section>
}

view Line(line: ListedCrate, is_open: Bool) {
  live label = "Throw out {line.code.text()}"

  <li>
    <button
      class="plain crate"
      aria-current={if is_open { "true" }}
      on.click={navigation.go_to(:crate(line.code))}
    >
      <b>{line.code.text()}</b>
      if line.stars is some(stars) {
        <StarRow stars={stars}/>
      } else {
        <small>"Unfinished"</small>
      }
    </button>
    <button
      id="throw-out-{line.code.text()}"
      class="plain throw-out"
      aria-label={@label}
      title={@label}
      on.click={throw_out(line.code, is_by_pointer: event.click_count > 0)}
    >
      <Icon name={icons.trash_2}/>
    </button>
  </li>
}

// After a key, the focus goes to the line that takes this one's place, or else to the last. After a
// click or a tap it shows no ring, so it goes where Space and Enter press nothing.
fn throw_out(code: Code, is_by_pointer: Bool) {
  at = @crates.find_where(line => line.code == code) else return
  navigation.throw_out(code)
  if is_by_pointer { return Window.focus("shelves") }
  next = @crates.get(at) else @crates.last()
  Window.focus(if next is some(line) { "throw-out-{line.code.text()}" } else { "new-small" })
}

action copy_link(code: Code) {
  skip if running

  link = links.link_to(code)
  if await Clipboard.write(link) {
    toasts.show("Copied the link to {code.text()}.", kind: :success)
  } else {
    toasts.show("This browser wouldn't copy it. The link is {link}", kind: :warning, duration: 0s)
  }
}

view CodeForm() {
  var typed = ""

  fn open_typed() {
    navigation.go_to_code(@typed)
    if not links.is_code_refused { @typed = "" }
  }

  <form class="row" on.submit={open_typed()}>
    <input
      aria-label="Crate's code"
      placeholder="Type a code"
      autocomplete="off"
      autocapitalize="characters"
      spellcheck="false"
      aria-invalid={links.is_code_refused}
      aria-describedby={if links.is_code_refused { "refusal" }}
      value={edit @typed}
    />
    <button>"Open"</button>
  </form>
}

pub view Welcome() {
  <section class="sheet welcome">
    <h2>"Crates that nobody has opened"</h2>
    <p>"Choose a size, and you'll get a tray that you haven't seen. There's one try at each."</p>
    <ul>
      <li><b>"Small"</b>" has 8 or 10 shards, and an hour to spare."</li>
      <li><b>"Medium"</b>" has 12 shards, and an hour to spare."</li>
      <li><b>"Large"</b>" has 14 or 16 shards, and no time for a careless test."</li>
    </ul>
    <p>"A crate's code gives a friend the same shards, and the same originals."</p>
  </section>
}
