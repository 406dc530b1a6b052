import ./rules/field { Gluing }
import ./rules/line_up
import ./setup { GluingPicker }
import ./stage { Stage }

var gluing = Gluing.twisted_ends

view Page() {
  <main class="light">
    <div class="frame"><Stage position={line_up.for_attack(@gluing, 0)}/></div>
    <aside class="panel">
      <h1>"Football Without Touchlines"</h1>
      <GluingPicker gluing={edit @gluing}/>
    </aside>
  </main>
}
