// Chooses how far back the results look.
import messages
import ../../share/calendar { Period }

table Say         | text: Literal? {
  period          | `Period`
  last(days: Int) | `Last {days, plural, one {day} other {# days}}`
  all_time        | `All time`
}

Say is translated

pub view PeriodPicker(edit period: Period) {
  <select class="period" aria-label={say(:period)} value={edit @period}>
    for choice in Period.all {
      <option value={choice.name}>
        {say(if choice.days is some(days) { :last(days) } else { :all_time })}
      </option>
    }
  </select>
}
