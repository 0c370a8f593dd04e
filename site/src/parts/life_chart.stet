// The latest cylinders side by side. A column's height is its gas, so that sound ones come out
// level.
import ../rules/history { Life }
import ../rules/spells { in_ordinary_days, ordinary_cost }

const columns_shown = 10

pub view LifeChart(lives: List<Life>, typical: Int) {
  live shown = lives[max(0, lives.size - columns_shown)..].list()
  live tallest = max(typical, @shown.map(life => life.gas).max() else 0)

  <div
    class="life-chart"
    role="img"
    aria-label="The gas that each cylinder gave. The table below has the figures."
  >
    <div class="usual" style.bottom="{share(typical, @tallest)}%"></div>
    for life in @shown key life.number {
      ordinary = life.days.ordinary * ordinary_cost
      <div
        class="column"
        class.short={life.verdict is some(:short)}
        class.in-use={life.until is none}
      >
        <b>
          {in_ordinary_days(life.gas)}if life.until is none { "…" }
        </b>
        <span class="busy" style.height="{share(life.gas - ordinary, @tallest)}%"></span>
        <span class="ordinary" style.height="{share(ordinary, @tallest)}%"></span>
        <small>{life.number}</small>
      </div>
    }
  </div>
  <ul class="key">
    <li><span class="ordinary"></span>"Ordinary days"</li>
    <li><span class="busy"></span>"Busy days"</li>
    <li class="short"><span class="ordinary"></span>"Short-lived"</li>
    <li class="in-use"><span class="ordinary"></span>"Still in use"</li>
    <li><span class="usual"></span>"Usual"</li>
  </ul>
}

fn share(gas: Int, tallest: Int) -> F64 { F64(gas) * 100.0 / F64(tallest) }
