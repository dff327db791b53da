// A planner for word boards that are scanned with one switch.
import ./views/plan_screen { PlanScreen }

view Page() {
  <div class="app">
    <header class="masthead">
      <h1><img src="/icon.svg" alt=""/>"Switch Scanning Board Planner"</h1>
    </header>
    <main><PlanScreen/></main>
  </div>
}
