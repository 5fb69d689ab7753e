import widgets/toasts
import widgets/tooltips
import ./views/book { CallBook }
import ./views/dance_floor { DanceFloor }
import ./views/editor { Editor }
import ./views/next_calls { NextCalls }
import ./views/summary { Summary }
import ./views/toolbar { ScriptPicker, Toolbar }
import ./views/undoing { undo_by_key }

view Page() {
  <div class="hall" on.keydown={undo_by_key(event)}>
    <header class="masthead">
      <hgroup>
        <h1>"Square Dance Patter Writer"</h1>
        <p>"You do the talkin’. We’ll keep track of the dancers."</p>
      </hgroup>
      <div class="row">
        <ScriptPicker/>
        <CallBook/>
      </div>
    </header>
    <main>
      <section class="paper script" aria-label="Script">
        <div>
          <Toolbar/>
          <Editor/>
        </div>
        <NextCalls/>
      </section>
      <aside>
        <DanceFloor/>
        <Summary/>
      </aside>
    </main>
    <toasts.ToastList/>
    <tooltips.Tooltips/>
  </div>
}
