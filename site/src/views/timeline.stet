// Every confirmed line on the calendar, under the project's years and the fiscal years.
import icons { Icon }
import ../desk
import ../rules/budget { Line }
import ../rules/months { Span }
import ../rules/periods { Cut }
import ../writing/chart
import ../writing/readings
import ./line_editor

pub view Timeline() {
  live window = chart.window(desk.budget)
  live lines = desk.budget.lines.filter(line => line.is_confirmed)

  <section class="panel timeline" aria-label="Timeline">
    <header class="panel-head">
      <h2>"When the money is spent"</h2>
      <ul class="key">
        <li><i class="relative"></i>"Moves"</li>
        <li><i class="fixed"></i>"Fixed date"</li>
        <li><i class="ghost"></i>"As planned"</li>
        <li><i class="stranded"></i>"Left out"</li>
      </ul>
    </header>
    <div class="chart">
      <div class="backdrop">
        <Box class="project" span={desk.budget.project.span()} window={@window}/>
        for marker in chart.raise_markers(desk.budget, @window) {
          <Box
            class="raise"
            span={Span { from: marker.month, to: marker.month + 1 }}
            window={@window}
          >
            <span>{marker.text}</span>
          </Box>
        }
      </div>
      <Years label="Project years" cut={:project_years} window={@window}/>
      <Years label="Fiscal years" cut={:fiscal_years} window={@window}/>
      for line in @lines { <Lane line={line} window={@window}/> }
      if @lines.is_empty() { <p class="none">"Confirmed lines appear here."</p> }
      <div class="lane raises"><span class="name">"Raises"</span></div>
    </div>
  </section>
}

view Years(label: Str, cut: Cut, window: Span) {
  <div class="lane years">
    <span class="name">{label}</span>
    <div class="track">
      for period in cut.periods(desk.budget) {
        <Box
          class="year {cut.name}"
          span={period.span}
          window={window}
          data-tip="{period.name}: {period.span.text()}"
        >
          <span>{period.name}</span>
        </Box>
      }
    </div>
  </div>
}

view Lane(line: Line, window: Span) {
  live project = desk.budget.project
  live anchoring = line.timing.anchoring()
  live bars = chart.bars(line, desk.budget)
  live planned = chart.bars(line, desk.budget.starting(desk.budget.planned_start))
  live when = readings.timing_text(line.timing, desk.budget.calendar())
  live season = line.workload(desk.budget.calendar()).season
  live paid = if @season == :calendar { "" } else { ", paid in {@season.name} months" }

  <button
    class="plain lane line"
    aria-label="{line.name}: {@when}{@paid}. {readings.anchoring_text(@anchoring)}."
    on.click={line_editor.correct(line)}
  >
    <span class="name">
      <span>{line.name}</span>
      if @anchoring != :relative { <Icon name={icons.pin}/> }
    </span>
    <span class="track">
      if @planned != @bars {
        for at, bar in @planned key at { <Box class="bar ghost" span={bar} window={window}/> }
      }
      for at, bar in @bars key at {
        <Box
          class="bar {@anchoring.name}"
          span={bar}
          window={window}
          data-tip={if @season == :calendar { @when } else { bar.text() }}
        />
        for side, part in chart.outside(bar, @project.span()) key side {
          <Box
            class="bar stranded"
            span={part}
            window={window}
            data-tip="{part.text()} is outside the project"
          />
        }
      }
    </span>
  </button>
}

// An element that covers some months of the chart's width.
view Box(span: Span, window: Span, children: view() = view() {}, ...span) {
  shown = span.overlap(window)
  if shown.is_empty() { return }
  month_width = 100.0 / F64(window.size())

  <span
    style.left="{F64(shown.from - window.from) * month_width}%"
    style.width="{F64(shown.size()) * month_width}%"
    ...
  >
    children()
  </span>
}
