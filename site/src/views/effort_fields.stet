// The fields for a salary's appointment, and for the effort that's asked for.
import ../rules/quantity { Quantity }
import ../rules/seasons { Appointment, Season }

table appointment_choice(appointment: Appointment) -> Str {
  :twelve_months => "Twelve-month salary"
  :nine_months   => "Nine-month salary"
  :no_salary     => "No salary, such as hours or days"
}

table season_choice(season: Season) -> Str {
  :calendar => "Calendar months"
  :academic => "Academic months"
  :summer   => "Summer months"
}

// With no season, the effort is the share that "How many" gives.
pub view EffortFields(
  edit appointment: Appointment,
  edit season: Season?,
  edit months: Quantity?,
  edit how_many: Quantity?,
) {
  // A share and its months say the same thing, so one replaces the other, lest both scale the
  // price.
  fn choose_season(chosen: Season?) {
    year = @appointment.months
    if @appointment != :no_salary and @how_many is some(count) {
      if @season is none and chosen is not none and count.top < count.bottom {
        (@how_many, @months) = (quantity.one, quantity.fraction(count.top * year, count.bottom))
      } else if @season is not none and chosen is none and @months is some(each) {
        @how_many = quantity.fraction(count.top * each.top, count.bottom * each.bottom * year)
      }
    }

    @season = chosen
  }

  <div class="field-row">
    <label>
      "Appointment"
      <select value={edit @appointment}>
        for choice in Appointment.all {
          <option value={choice.name}>{appointment_choice(choice)}</option>
        }
      </select>
    </label>
    <div class="field-row effort">
      <label>
        "Season"
        <select value={@season} on.change={choose_season(value)}>
          <option value="">"None, it's a share"</option>
          for choice in Season.all {
            <option value={choice.name}>{season_choice(choice)}</option>
          }
        </select>
      </label>
      if @season is not none {
        <label>
          "Effort" <input required aria-describedby="effort-hint" value={edit @months}/>
        </label>
      }
    </div>
  </div>
  <small id="effort-hint" class="muted">
    if @season is not none {
      "Effort is each person's months in a year, or in the whole line if that's shorter."
    } else if @appointment == :nine_months {
      "“How many” is the share of each academic month, from September to May."
    } else if @appointment == :twelve_months {
      "“How many” is the share of each month."
    }
  </small>
}
