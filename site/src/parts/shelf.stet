// The cylinders that are in the house, each as full, connected or empty.
import ../rules/kitchen { Kitchen }
import ../rules/outlook { Outlook }
import ../today
import ../words
import ./cylinder { Cylinder, Level }
import ./flame_card

// The dealer takes the empty ones away with each delivery.
fn is_in_the_house(state: kitchen.Cylinder, home: Kitchen) -> Bool {
  :empty(_, until) = state else return true
  latest = home.last_delivery else return true
  latest.day < until
}

pub view Shelf(ahead: Outlook) {
  home = ahead.kitchen

  <section class="shelf panel">
    <h2>"Your cylinders"</h2>
    <ul>
      for i, state in home.cylinders if is_in_the_house(state, home) key i {
        match state {
          :full(arrived) => <Item number={i + 1} state="Full" day={arrived} level={evenly(100)}/>
          :connected(since) => <Item
            number={i + 1}
            state="Connected"
            day={since}
            level={flame_card.level_of(ahead)}
          />
          :empty(_, until) => <Item
            number={i + 1}
            state="Empty"
            day={until}
            level={evenly(0)}
            is_spent={true}
          />
        }
      }
      if home.open_booking is some(booked) {
        <li class="vacancy">
          <div></div><b>"On order"</b>" "<small>"since {words.date(booked, today.day)}"</small>
        </li>
      } else if home.full_count() == 0 {
        <li class="vacancy"><div></div><b>"No spare"</b></li>
      }
    </ul>
  </section>
}

fn evenly(percent: Int) -> Level { Level { low: percent, typical: percent, high: percent } }

view Item(number: Int, state: Str, day: Int, level: Level, is_spent: Bool = false) {
  <li>
    <Cylinder level={level} is_spent={is_spent} aria-hidden="true"/>
    <b>{state}</b>" "
    <small>"No. {number}"</small>
    " "
    <small>"since {words.date(day, today.day)}"</small>
  </li>
}
