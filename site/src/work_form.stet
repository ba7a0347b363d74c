// The fields that describe an initiative.
import ./drafts { WorkDraft }
import ./plan
import ./waits_field { WaitsField }

pub view WorkFields(edit draft: WorkDraft) {
  live rivals = (plan.saved.team(@draft.team)?.initiatives else []).filter(it => it.id != @draft.id)

  <label>
    "Name" <input autofocus maxlength="80" placeholder="New initiative" value={edit @draft.name}/>
  </label>
  <div class="pair">
    <label>"Effort in person-days" <input type="number" min="1" value={edit @draft.effort}/></label>
    <label>
      "Most people at once" <input type="number" min="1" value={edit @draft.most_people}/>
    </label>
  </div>
  <div class="pair">
    <label>"Start" <input type="date" value={edit @draft.start}/></label>
    <label>"Promised (optional)" <input type="date" value={edit @draft.promised}/></label>
  </div>
  <label>
    "Team"
    <select value={edit @draft.team}>
      for team in plan.saved.teams { <option value={team.id}>{team.name}</option> }
    </select>
  </label>
  <label>
    "Rank"
    // The draft keeps a rank that's too low for this team, in case another is chosen next.
    <select value={min(@draft.rank, @rivals.size)} on.change={@draft.rank = value}>
      <option value="0">"1, at the top"</option>
      for above, rival in @rivals key above {
        <option value={above + 1}>"{above + 2}, below {rival.name}"</option>
      }
    </select>
  </label>
  <WaitsField draft={edit @draft}/>
  <label>
    <input type="checkbox" role="switch" checked={edit @draft.is_newcomer}/>
    "This is the newcomer"
  </label>
  <NewcomerHint draft={@draft}/>
}

view NewcomerHint(draft: WorkDraft) {
  <p class="hint">
    "The report compares the roadmap with the newcomer and without it."
    if draft.is_newcomer and plan.saved.newcomer is some(id) and id != draft.id {
      " {plan.saved.initiative(id)?.name else ""} will count as part of the plan."
    }
  </p>
}
