import ./play/session
import ./rules/catalog
import ./views/shard { ShardDefinitions }
import ./views/toolbar { Toolbar }
import ./views/tray { Tray }

view Page() {
  <div class="page">
    <ShardDefinitions shapes={session.felt.shapes}/>
    <header class="masthead"><h1>"One Pot or Two"</h1></header>
    <main class="workroom">
      <section class="bench" aria-label="Workbench">
        <header>
          <p class="story">{catalog.story(session.case)}</p>
          <Toolbar/>
        </header>
        <Tray/>
      </section>
    </main>
  </div>
}
