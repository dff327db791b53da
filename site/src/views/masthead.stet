// The page's name, its screens, and the tools that work on the whole plan.
import icons { Icon }
import widgets/tabs
import ../saving
import ../screens { Screen }
import ./plan_menu { PlanMenu }

pub view Masthead() {
  <header class="masthead">
    <hgroup>
      <img src="/icon.svg" alt=""/>
      <h1>"Switch Scanning Board Planner"</h1>
      <p>"See how long everyday phrases take to say with one switch."</p>
    </hgroup>
    <tabs.Tabs
      id="screens"
      aria-label="Screens"
      items={Screen.all}
      selected={screens.current}
      on.select={screens.show(value)}
    >
      view label(screen) { {screen.label} }
    </tabs.Tabs>
    <div class="tools">
      <button class="ghost" disabled={not saving.can_undo} on.click={saving.undo()}>
        <Icon name={icons.undo_2}/>
        "Undo"
      </button>
      <button class="ghost" disabled={not saving.can_redo} on.click={saving.redo()}>
        <Icon name={icons.redo_2}/>
        "Redo"
      </button>
      <PlanMenu/>
    </div>
  </header>
  if saving.has_failed {
    <p class="alert danger" role="alert">"This browser couldn’t save your last change."</p>
  } else if saving.is_unreadable {
    <p class="alert warning" role="alert">
      "The plan that was saved here can’t be read, so this is the example."
    </p>
  }
}
