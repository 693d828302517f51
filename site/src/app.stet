import widgets/toasts
import ./play/guidance { guidance }
import ./play/session
import ./rules/catalog
import ./views/laboratory { Laboratory, Results }
import ./views/neighbors { Neighbors }
import ./views/rivals { Rivals }
import ./views/shard { ShardDefinitions }
import ./views/toolbar { Toolbar }
import ./views/tray { Tray }

view Page() {
  <div class="page">
    <ShardDefinitions shapes={session.felt.shapes}/>
    <header class="masthead"><h1>"One Pot or Two"</h1></header>
    <main class="workroom">
      <section class="bench" aria-label="Workbench">
        <header>
          <p class="story">{catalog.story(session.case)}</p>
          <Toolbar/>
        </header>
        <Tray/>
        <p class="guidance" role="status">{guidance(session.game, session.bench.layout)}</p>
        <Rivals/>
      </section>
      <aside class="desk">
        <Laboratory/>
        <Results/>
        if session.selected is some(shard) { <Neighbors shard={shard}/> }
      </aside>
    </main>
    <toasts.ToastList/>
  </div>
}
