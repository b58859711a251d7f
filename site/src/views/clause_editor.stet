// The dialog in which a clause is written. It shows what the clause would do before it's saved.
import widgets/dialog
import ../rules/blanks { Blanks }
import ../rules/catalog { Id }
import ../rules/changes
import ../rules/clauses { Clause }
import ../rules/previews { Impact, impacts }
import ../state
import ./clause_fields { ClauseFields }
import ./controls { FormDialog }
import ./overruled { Overruled }

data Writing { id: Id, start: Blanks }

var writing: Writing? = none

pub fn write_clause(start: Blanks) { @writing = Writing { id: state.new_id(), start } }

pub fn edit_clause(clause: Clause) {
  @writing = Writing { id: clause.id, start: Blanks.of(clause.rule) }
}

pub view ClauseEditor() {
  if @writing is some(open) {
    <ClauseForm key={open.id} id={open.id} start={open.start} on.close={@writing = none}/>
  }
}

type Progress = ready(Clause) | unfinished(advice: Text)

fn progress_of(id: Id, blanks: Blanks) -> Progress {
  rule = blanks.finish() catch problem { return :unfinished(problem.advice) }
  is_on = state.shop.clauses.first_where(it => it.id == id)?.is_on else true
  :ready(Clause { id, rule, is_on })
}

// Asks first if the saved clause is no longer the one that the form began with.
fn may_replace(id: Id, start: Blanks) -> Bool {
  if not state.shop.clauses.any(it => it.id == id and Blanks.of(it.rule) != start) { return true }
  await dialog.confirm(
    "This clause has changed since you opened it",
    detail: "If you save yours, it replaces that change.",
    accept: "Save mine",
    decline: "Go back",
  )
}

view ClauseForm(id: Id, start: Blanks, on.close) {
  var filled = start
  var has_tried = false

  live progress = progress_of(id, @filled)

  fn save() {
    @has_tried = true
    if @progress is :ready(_) and not await may_replace(id, start) { return }
    if @progress is :ready(clause) and state.make(:clause(clause)) { await on.close() }
  }

  <FormDialog title={start.kind.title} on.close={on.close()}>
    <form on.submit={await save()}>
      <ClauseFields blanks={edit @filled}/>
      <div class="preview" aria-live="polite">
        <h3 class="eyebrow">"What this would change"</h3>
        match @progress {
          :ready(clause) => <Preview clause={clause}/>
          :unfinished(advice) => <p class={if @has_tried { "danger" } else { "muted" }}>
            {advice}
          </p>
        }
      </div>
      <footer>
        <button type="button" on.click={on.close()}>"Cancel"</button>
        <button class="primary">"Save"</button>
      </footer>
    </form>
  </FormDialog>
}

view Preview(clause: Clause) {
  live found = changes.after(state.shop, :clause(clause))
    .map(shop => impacts(state.checkouts, shop, state.memory))

  if not clause.is_on {
    <small class="warning">"This clause is switched off."</small>
  }
  <Overruled clause={clause}/>
  if @found is some(affected) {
    if affected.is_empty() { <p>"None of your sample orders."</p> }
    for impact in affected { <ImpactRow impact={impact}/> }
  } else {
    <p class="danger">"This names something that's no longer in the shop."</p>
  }
}

view ImpactRow(impact: Impact) {
  <div class="impact">
    <strong>{impact.name}</strong>
    if impact.effect == :strands { <span class="badge danger">"Left with no way to ship"</span> }
    if impact.effect == :frees { <span class="badge success">"Can now ship"</span> }
    <small class="muted">{impact.details.join(" · ")}</small>
  </div>
}
