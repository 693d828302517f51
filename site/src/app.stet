import widgets/tabs
import widgets/toasts
import ./play/commands
import ./play/device
import ./play/guidance { guidance }
import ./play/location { Location }
import ./play/mending
import ./play/navigation
import ./play/session
import ./rules/catalog { Case, place, six_trays }
import ./views/exhibition { Exhibition }
import ./views/help { Help, Steps }
import ./views/laboratory { Laboratory, Results }
import ./views/neighbors { Neighbors }
import ./views/report { Submission }
import ./views/rivals { Rivals }
import ./views/shard { ShardDefinitions }
import ./views/stars { StarRow }
import ./views/storeroom { Shelves, StarTotal, Welcome }
import ./views/toolbar { Toolbar }
import ./views/tray { Tray }

type Tab = tray(Case) | storeroom

const all_tabs: List<Tab> = six_trays.map(case => Tab.tray(case)) + [Tab.storeroom]

table tab_for(location: Location) -> Tab {
  :at(:crate(_)) or :welcome(_) => :storeroom
  :at(case)                     => :tray(case)
}

view Page() {
  <div class="page" on.keydown={if session.location is :at(_) { commands.press(event) }}>
    <ShardDefinitions shapes={session.felt.shapes}/>
    <header id="top" class="masthead">
      <h1>"One Pot or Two"</h1>
      <tabs.Tabs
        id="trays"
        aria-label="Trays"
        items={all_tabs}
        selected={tab_for(session.location)}
        on.select={
          if value is :tray(case) { navigation.go_to(case) } else { navigation.go_to_storeroom() }
        }
      >
        view label(tab) {
          name = if tab is :tray(case) { place(case) } else { "Storeroom" }
          <span class="tray-name"><span class="article">"The "</span>{name}</span>
          if tab is :tray(case) {
            <StarRow stars={session.saves.value.best(case)}/>
          } else {
            <StarTotal/>
          }
        }
      </tabs.Tabs>
      <Help/>
    </header>
    <main>
      <tabs.Panel id="trays">
        shown = session.location.shown_case()
        if tab_for(session.location) == :storeroom { <Shelves open_code={shown?.code()}/> }
        if shown is some(case) {
          <Room key={"{place(case)} {session.game.seed}"}/>
        } else {
          <Welcome/>
        }
      </tabs.Panel>
    </main>
    <toasts.ToastList/>
  </div>
}

view Room() {
  live inquiry = session.game.inquiry

  // On a phone, the buttons that submit a tray or leave it are a long way down.
  task return_to_top {
    restart on @inquiry.report

    await next_draw()
    Window.scroll_into_view("top")
  }

  if @inquiry.report is some(report) and @inquiry.originals() is some(originals) {
    <Exhibition report={report} originals={originals}/>
  } else {
    <Workroom/>
  }
}

view Workroom() {
  <div class="workroom">
    <section class="bench" aria-label="Workbench">
      <header>
        <p class="story">{catalog.story(session.game.case)}</p>
        <Toolbar/>
      </header>
      <Tray/>
      <p class="guidance" role="status">
        {guidance(
          session.game,
          session.bench.layout,
          mending.just_joined,
          is_touch: device.is_touch,
        )}
      </p>
      <Rivals/>
    </section>
    <aside class="desk">
      <Laboratory/>
      <Results><Submission/></Results>
      if mending.selected is some(shard) {
        <Neighbors shard={shard}/>
      } else {
        <section class="sheet"><h2>"Which pots really existed?"</h2><Steps/></section>
      }
    </aside>
  </div>
}
