// The fields that describe a team, and its size over time.
import icons { Icon }
import ./drafts { TeamDraft }

pub view TeamFields(edit draft: TeamDraft) {
  <label>
    "Name" <input autofocus maxlength="80" placeholder="New team" value={edit @draft.name}/>
  </label>
  <label>"People to begin with" <input type="number" min="0" value={edit @draft.size}/></label>
  <p class="hint">
    "Add a change for each hire, leaver or holiday. Each size lasts until the next change."
  </p>
  for i, resize in @draft.resizes {
    <div class="resize">
      <label>
        "From"
        <input type="date" aria-label="From, change {i + 1}" value={edit @draft.resizes[i].from}/>
      </label>
      <label>
        "People"
        <input
          type="number"
          min="0"
          aria-label="People, change {i + 1}"
          value={edit @draft.resizes[i].size}
        />
      </label>
      <button
        type="button"
        class="ghost icon"
        aria-label="Remove change {i + 1}"
        on.click={@draft.resizes.retain(other => other.row != resize.row)}
      >
        <Icon name={icons.x}/>
      </button>
    </div>
  }
  <button type="button" on.click={@draft.add_resize()}>
    <Icon name={icons.plus}/>"Add a change of size"
  </button>
}
