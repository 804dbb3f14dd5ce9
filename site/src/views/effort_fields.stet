// The fields for a salary's appointment, and for the effort that's asked for.
import ../rules/months { Span }
import ../rules/quantity { Quantity }
import ../rules/seasons { Appointment, Effort, Season }
import ../rules/shares_and_months

table appointment_choice(appointment: Appointment) -> Str {
  :twelve_months => "Twelve-month salary"
  :nine_months   => "Nine-month salary"
  :no_salary     => "No salary, such as hours or days"
}

table season_choice(season: Season) -> Str {
  :calendar => "Calendar months"
  :academic => "Academic months"
  :summer   => "Summer months"
}

// With no season, the effort is the share that "How many" gives.
pub view EffortFields(
  edit appointment: Appointment,
  edit season: Season?,
  edit months: Quantity?,
  edit how_many: Quantity?,
  span: Span,
) {
  var was_kept_academic = false

  fn choose_season(chosen: Season?) {
    was = replace(edit @season, chosen)
    if @appointment != :no_salary and @how_many is some(count) {
      if was is none and chosen is some(wanted) {
        found = shares_and_months.as_months(count, wanted, @appointment, span)
        @months = found?.1.months
        if found is some((people, effort)) { (@how_many, @season) = (people, effort.season) }
      } else if chosen is none and was is some(given) and @months is some(each) {
        effort = Effort { season: given, months: each }
        @how_many = shares_and_months.as_share(count, effort, @appointment, span)
      }
    }

    @was_kept_academic = @season != chosen
  }

  <div class="field-row">
    <label>
      "Appointment"
      <select value={edit @appointment}>
        for choice in Appointment.all {
          <option value={choice.name}>{appointment_choice(choice)}</option>
        }
      </select>
    </label>
    <div class="field-row effort">
      <label>
        "Season"
        <select value={@season} on.change={choose_season(value)}>
          <option value="">"None, it's a share"</option>
          for choice in Season.all {
            <option value={choice.name}>{season_choice(choice)}</option>
          }
        </select>
      </label>
      if @season is not none {
        <label>
          "Effort" <input required aria-describedby="effort-hint" value={edit @months}/>
        </label>
      }
    </div>
  </div>
  <small id="effort-hint" class="muted">
    if @was_kept_academic {
      "This share is paid from September to May, so it became academic months. Choose Calendar months again to spread it over the summer too, which may change its cost."
    } else if @season is not none {
      "Effort is each person's months in a year, or in the whole line if that's shorter."
    } else if @appointment == :nine_months {
      "“How many” is the share of each academic month, from September to May."
    } else if @appointment == :twelve_months {
      "“How many” is the share of each month."
    }
  </small>
}
