import icons { Icon }
import ./views/budget_screen { BudgetScreen }

view Page() {
  <div class="app">
    <header class="masthead">
      <h1><Icon name={icons.scissors}/>"Grant Budget Recutter"</h1>
    </header>
    <main><BudgetScreen/></main>
  </div>
}
