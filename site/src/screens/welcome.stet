// The first screen, which asks just enough to make a forecast.
import time
import ../parts/backup { RestoreButton }
import ../parts/cylinder { Cylinder, Level }
import ../parts/fields { DateField, OwnedField, WaitingFields, day_in }
import ../rules/settings { Settings }
import ../rules/setup { Answers }
import ../store
import ../today

pub view Welcome() {
  <main class="welcome">
    <section class="pitch stove">
      <Cylinder level={Level { low: 36, typical: 46, high: 56 }} is_lit={true} aria-hidden="true"/>
      <h1>"Know when the gas will run out"</h1>
      <p>
        "A cylinder has no gauge, but your calendar does. Note each changeover, and this diary "
        "learns how long one lasts in your kitchen, guests and trips included. Then it tells you "
        "when to book."
      </p>
      <button on.click={store.open_example()}>"Look round an example"</button>
      <small>"There's no account. Your diary stays in this browser."</small>
    </section>
    <SetupForm/>
  </main>
}

view SetupForm() {
  var connected: time.Date? = none
  var has_spare = false
  var spare_arrived: time.Date? = none
  var last_booked: time.Date? = none
  var chosen = Settings {}
  live may_have_spare = @chosen.owned is not :one

  fn start() {
    answers = Answers {
      connected: day_in(@connected) else return,
      spare_arrived: if @may_have_spare and @has_spare { day_in(@spare_arrived) } else { none },
      last_booked: day_in(@last_booked),
      settings: @chosen,
    }

    _ = store.start(setup.first_diary(answers))
  }

  <form class="stack" on.submit={start()}>
    <h2>"Start your diary"</h2>
    if store.is_unreadable {
      <p class="alert warning" role="alert">
        "The diary that's saved in this browser can't be read."
      </p>
    }
    <DateField
      label="When did you connect the cylinder you're using?"
      date={edit @connected}
      latest={today.day}
      hint="A close guess will do. You can add earlier changeovers afterwards."
    />
    <label>
      "About how many days does one last?"
      <input inputmode="numeric" required value={edit @chosen.guessed_life}/>
    </label>
    <OwnedField owned={edit @chosen.owned}/>
    if @may_have_spare {
      <label><input type="checkbox" checked={edit @has_spare}/>"We have a full spare"</label>
      if @has_spare {
        <DateField
          label="When did the spare arrive?"
          date={edit @spare_arrived}
          latest={today.day}
        />
      }
    }
    <DateField
      label="When did you last book? (optional)"
      date={edit @last_booked}
      latest={today.day}
      is_required={false}
    />
    <WaitingFields length={edit @chosen.waiting_days} from={edit @chosen.waiting_from}/>
    <div class="row"><button class="primary">"Start the diary"</button><RestoreButton/></div>
  </form>
}
