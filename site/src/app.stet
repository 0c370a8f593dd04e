// A diary that learns how long a cylinder of cooking gas lasts, and says when to book another.
import icons { Icon }
import widgets/toasts
import ./parts/editor { Editor }
import ./rules/diary { Diary }
import ./rules/outlook
import ./screens/home { Home }
import ./screens/welcome { Welcome }
import ./store
import ./today

view Page() {
  if store.current is some(book) { <OpenDiary book={book}/> } else { <Welcome/> }
  <toasts.ToastList/>
}

view OpenDiary(book: Diary) {
  live ahead = outlook.outlook(book, today.day)

  <div class="shell">
    <header><span class="brand"><Icon name={icons.flame}/>"Gas Diary"</span></header>
    <main class="flow">
      if store.is_example { <ExampleNotice/> }
      <Home book={book} ahead={@ahead}/>
    </main>
  </div>
  <Editor book={book}/>
}

view ExampleNotice() {
  <aside class="example-notice">
    "This is an example family. Try anything, as nothing is saved."
    <button class="small" on.click={store.leave_example()}>"Start your own diary"</button>
  </aside>
}
