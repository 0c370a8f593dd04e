// The cylinders that are in the house, each as full, connected or empty.
import ../rules/outlook { Outlook }
import ../rules/stock
import ../today
import ../words
import ./cylinder { Cylinder, Level }
import ./flame_card

pub view Shelf(ahead: Outlook) {
  home = ahead.kitchen

  <section class="shelf panel">
    <h2>"Your cylinders"</h2>
    <ul>
      for i, stocked in stock.in_the_house(home) key i {
        match stocked {
          :numbered(number, :full(arrived)) => <Item
            number={number}
            state="Full"
            day={arrived}
            level={evenly(100)}
          />
          :numbered(number, :connected(since)) => <Item
            number={number}
            state="Connected"
            day={since}
            level={flame_card.level_of(ahead)}
          />
          :numbered(number, :empty(_, until)) => <Item
            number={number}
            state="Empty"
            day={until}
            level={evenly(0)}
            is_spent={true}
          />
          :undated_empty => <li>
            <Cylinder level={evenly(0)} is_spent={true} aria-hidden="true"/>
            <b>"Empty"</b>
          </li>
        }
      }
      if home.open_booking is some(booked) {
        <li class="vacancy">
          <div></div><b>"On order"</b>" "<small>"since {words.date(booked, today.day)}"</small>
        </li>
      } else if home.full_count() == 0 and home.owned is :not_said {
        <li class="vacancy"><div></div><b>"No spare"</b></li>
      }
    </ul>
  </section>
}

fn evenly(percent: Int) -> Level { Level { low: percent, typical: percent, high: percent } }

view Item(number: Int, state: Str, day: Int, level: Level, is_spent: Bool = false) {
  <li>
    <Cylinder level={level} is_spent={is_spent} aria-hidden="true"/>
    <b>{state}</b>" "
    <small>"No. {number}"</small>
    " "
    <small>"since {words.date(day, today.day)}"</small>
  </li>
}
