// The fields that describe a team, its size over time, and its loans.
import icons { Icon }
import ./drafts { LoanDraft, TeamDraft }
import ./plan
import ./roadmap { Team }

pub view TeamFields(edit draft: TeamDraft) {
  <label>
    "Name" <input autofocus maxlength="80" placeholder="New team" value={edit @draft.name}/>
  </label>
  <label>"People to begin with" <input type="number" min="0" value={edit @draft.size}/></label>
  <p class="hint">
    "Add a change for each hire, leaver or holiday. Each size lasts until the next change."
  </p>
  for i, resize in @draft.resizes {
    <div class="resize">
      <label>
        "From"
        <input type="date" aria-label="From, change {i + 1}" value={edit @draft.resizes[i].from}/>
      </label>
      <label>
        "People"
        <input
          type="number"
          min="0"
          aria-label="People, change {i + 1}"
          value={edit @draft.resizes[i].size}
        />
      </label>
      <button
        type="button"
        class="ghost icon"
        aria-label="Remove change {i + 1}"
        on.click={@draft.resizes.retain(other => other.row != resize.row)}
      >
        <Icon name={icons.x}/>
      </button>
    </div>
  }
  <button type="button" on.click={@draft.add_resize()}>
    <Icon name={icons.plus}/>"Add a change of size"
  </button>
  <Loans draft={edit @draft}/>
}

view Loans(edit draft: TeamDraft) {
  live others = plan.saved.teams.filter(team => team.id != @draft.id)

  <p class="hint">
    if @others.is_empty() {
      "To lend people, first add another team."
    } else {
      "The sizes above count the team's own people, lent or not. "
      "On a day with too few, its loans are filled in this order."
    }
  </p>
  for i, loan in @draft.loans {
    <LoanFields
      loan={edit @draft.loans[i]}
      number={i + 1}
      others={@others}
      on.remove={@draft.loans.retain(other => other.row != loan.row)}
    />
  }
  <button
    type="button"
    disabled={@others.is_empty()}
    on.click={if @others.first() is some(other) { @draft.add_loan(other.id) }}
  >
    <Icon name={icons.plus}/>"Lend people"
  </button>
}

view LoanFields(edit loan: LoanDraft, number: Int, others: [Team], on.remove) {
  <fieldset class="loan">
    <legend>"Loan {number}"</legend>
    <div class="borrower">
      <label>
        "People"
        <input type="number" min="1" aria-label="People, loan {number}" value={edit @loan.people}/>
      </label>
      <label>
        "To"
        <select aria-label="To, loan {number}" value={edit @loan.to}>
          for team in others { <option value={team.id}>{team.name}</option> }
        </select>
      </label>
      <button
        type="button"
        class="ghost icon"
        aria-label="Remove loan {number}"
        on.click={on.remove()}
      >
        <Icon name={icons.x}/>
      </button>
    </div>
    <div class="pair">
      <label>
        "First day"
        <input type="date" aria-label="First day, loan {number}" value={edit @loan.first}/>
      </label>
      <label>
        "Last day"
        <input type="date" aria-label="Last day, loan {number}" value={edit @loan.last}/>
      </label>
    </div>
  </fieldset>
}
