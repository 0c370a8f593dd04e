// A diary that learns how long a cylinder of cooking gas lasts, and says when to book another.
import calls { CallError }
import icons { Icon }
import widgets/dialog
import widgets/toasts
import ./parts/editor { Editor }
import ./parts/warnings { FutureEntries, Unsaved }
import ./rules/diary { Diary }
import ./rules/outlook
import ./screens/findings { Findings }
import ./screens/home { Home }
import ./screens/journal { Journal }
import ./screens/preferences { Preferences }
import ./screens/welcome { Welcome }
import ./store
import ./today

table Screen | label: Str {
  today      | "Today"
  diary      | "Diary"
  usage      | "Usage"
  settings   | "Settings"
}

fn Screen.icon(self) -> icons.Drawing {
  match self {
    :today => icons.gauge
    :diary => icons.notebook_pen
    :usage => icons.chart_column
    :settings => icons.settings
  }
}

// The screen is in the query string, so that Back works on a host that only serves files.
view App(screen: Screen = :today) at "/" {
  // A toast would lie over a form's fields and buttons, and take their taps. So what has to be said
  // while there's a form goes in the form, or in a ReplyLine. A new form has to be listed here.
  live has_form = store.current is none or screen is :settings or editor.is_open

  if store.is_unsaved { <Unsaved/> }
  if store.current is some(book) { <OpenDiary book={book} screen={screen}/> } else { <Welcome/> }
  <dialog.ConfirmDialog/>
  <toasts.ToastList hidden={@has_form}/>
}

view NotFound(error: CallError) at else {
  <main class="flow narrow"><h1>{error.message}</h1><a href="/">"Go to your diary"</a></main>
}

view OpenDiary(book: Diary, screen: Screen) {
  live ahead = outlook.outlook(book, today.day)

  <title>"{screen.label} · Gas Diary"</title>
  <div class="shell">
    <header>
      <a class="brand" href="/"><Icon name={icons.flame}/>"Gas Diary"</a>
      <nav>
        for other in Screen.all {
          <a href="/?screen={other.name}" aria-current={if other == screen { "page" }}>
            <Icon name={other.icon()}/>
            {other.label}
          </a>
        }
      </nav>
    </header>
    <main class="flow">
      if store.is_example { <ExampleNotice/> }
      <FutureEntries book={book} waiting={@ahead.waiting}/>
      match screen {
        :today => <Home book={book} ahead={@ahead}/>
        :diary => <Journal book={book} ahead={@ahead}/>
        :usage => <Findings book={book} ahead={@ahead}/>
        :settings => <Preferences book={book}/>
      }
    </main>
  </div>
  <Editor book={book}/>
}

view ExampleNotice() {
  <aside class="example-notice">
    "This is an example family. Try anything, as nothing is saved."
    <button class="small" on.click={store.leave_example()}>"Start your own diary"</button>
  </aside>
}
