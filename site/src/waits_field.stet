// The field for what an initiative waits for.
import unicode
import widgets/combobox { MultiSelect, Option }
import ./drafts { WorkDraft }
import ./plan
import ./roadmap { Id }

// Each has its team, since two teams may use the same name.
live all_options = plan.saved.teams.flat_map(team => team.initiatives.map(work => Option {
  value: "{work.id}",
  label: "{work.name} ({team.name})",
}))

fn id_of(option: Option) -> Id {
  option.value.to_int() else panic("an option's value is an id")
}

pub view WaitsField(edit draft: WorkDraft) {
  var typed = ""
  var refusal: Text? = none

  live chosen = @draft.waits_for.filter_map(id => @all_options.first_where(it => id_of(it) == id))
  live options =
    @all_options.filter(it => id_of(it) != @draft.id and unicode.lower(it.label).contains(@typed))

  fn choose(picked: [Option]) {
    // Only new waits are tried, so an old one that another tab has spoiled can still be removed.
    added = picked.map(id_of).filter(id => not @draft.waits_for.has(id))
    @refusal = WorkDraft { ..@draft, waits_for: added }.circle(plan.saved)
    if @refusal is none { @draft.waits_for = picked.map(id_of) }
  }

  <div class="waits-field">
    <label for="waits-for">"Waits for"</label>
    <MultiSelect
      id="waits-for"
      placeholder="Choose other work"
      chosen={@chosen}
      options={@options}
      on.search={@typed = unicode.lower(value.trim())}
      on.change={choose(value)}
    />
    if @refusal is some(message) {
      <p class="alert danger" role="alert">"Not added. {message}"</p>
    }
  </div>
}
