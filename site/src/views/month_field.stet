// Picks a month with two lists, since Firefox and Safari have no field for one.
import ../rules/months { Month, MonthOfYear }

pub view MonthField(label: Str, month: Month, on.change: Month) {
  live year = months.year_of(month)
  live of_year = months.month_of_year(month)

  <span class="month-field">
    <MonthNames
      aria-label="{label}, month"
      chosen={@of_year}
      on.pick={on.change(months.month(@year, value))}
    />
    <select
      aria-label="{label}, year"
      value={@year}
      on.change={on.change(months.month(value, @of_year))}
    >
      <YearOptions/>
    </select>
  </span>
}

pub view MonthNames(chosen: MonthOfYear, on.pick: MonthOfYear, ...select) {
  <select value={chosen} on.change={on.pick(value)} ...><MonthOptions/></select>
}

pub view MonthOptions() {
  for at, name in months.names key at { <option value="{at + 1}">{name}</option> }
}

pub view YearOptions() {
  for year in months.first_year..=months.last_year { <option value="{year}">"{year}"</option> }
}
