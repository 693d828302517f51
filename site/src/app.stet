import ./art/shapes { shapes_of }
import ./rules/catalog { Case }
import ./views/shard { ShardDefinitions }
import ./views/sketch { Sketch }

var case = Case.well
live shapes = shapes_of(@case.courses())

view Page() {
  <main>
    <h1>"One Pot or Two"</h1>
    for choice in Case.all {
      <button on.click={@case = choice}>{choice.title}</button>
    }
    <ShardDefinitions shapes={@shapes}/>
    <div class="gallery">
      for at, layout in @case.tray().assemblies key at {
        <Sketch layout={layout} shapes={@shapes}/>
      }
    </div>
  </main>
}
