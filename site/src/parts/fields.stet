// Form fields that several screens share.
import time
import ../rules/days { Day }
import ../rules/settings { Owned, WaitingDays, WaitingFrom }

// The browser keeps the date within its limits, and says so if it isn't.
pub view DateField(
  label: Str,
  edit date: time.Date?,
  latest: Day = days.last_day,
  is_required: Bool = true,
  hint: Str = "",
) {
  <label>
    {label}
    <input
      type="date"
      aria-label={label}
      required={is_required}
      min="{days.to_date(days.first_day)}"
      max="{days.to_date(latest)}"
      value={edit @date}
    />
    if not hint.is_empty() { <small>{hint}</small> }
  </label>
}

pub fn day_in(date: time.Date?) -> Day? { days.from_date(try date) }

pub view OwnedField(edit owned: Owned) {
  label = "How many cylinders do you own?"

  <label>
    {label}
    <select aria-label={label} value={edit @owned}>
      for choice in Owned.all { <option value={choice.name}>{choice.label}</option> }
    </select>
    <small>"The dealer leaves a full one only in exchange for one of yours."</small>
  </label>
}

pub view WaitingFields(edit length: WaitingDays, edit from: WaitingFrom) {
  <div class="field-pair">
    <label>
      "Waiting period in days"
      <input inputmode="numeric" required value={edit @length}/>
    </label>
    <label>
      "Counted from"
      <select value={edit @from}>
        <option value="delivery">"the last delivery"</option>
        <option value="booking">"the last booking"</option>
      </select>
    </label>
    <small class="muted">
      "Dealers won't take a booking too soon after the last. Ask yours, and put 0 if there's no wait."
    </small>
  </div>
}
