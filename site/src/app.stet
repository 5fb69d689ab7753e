import widgets/tooltips
import ./views/dance_floor { DanceFloor }
import ./views/editor { Editor }
import ./views/summary { Summary }

view Page() {
  <div class="hall">
    <header class="masthead">
      <hgroup>
        <h1>"Square Dance Patter Writer"</h1>
        <p>"You do the talkin’. We’ll keep track of the dancers."</p>
      </hgroup>
    </header>
    <main>
      <section class="paper" aria-label="Script">
        <Editor/>
      </section>
      <aside>
        <DanceFloor/>
        <Summary/>
      </aside>
    </main>
    <tooltips.Tooltips/>
  </div>
}
