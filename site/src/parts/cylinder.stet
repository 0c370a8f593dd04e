// A drawing of a cylinder, with a window that shows how much gas is in it.

// Each is a percentage of a full cylinder. The gas is drawn solid up to `low`, and faint to `high`.
pub data Level { low: Int, typical: Int, high: Int }

const window_top = 96
const window_height = 130

fn height_of(percent: Int) -> Int { window_height * percent.clamp(0, 100) / 100 }

fn top_of(percent: Int) -> Int { window_top + window_height - height_of(percent) }

pub view Cylinder(level: Level, is_lit: Bool = false, is_spent: Bool = false, ...svg) {
  <svg
    viewBox="10 4 {if is_lit { 240 } else { 140 }} 268"
    class="cylinder"
    class.spent={is_spent}
    ...
  >
    if is_lit { <Burner/> }
    <path class="metal" d="M42 246h76l5 18a4 4 0 0 1-4 5H41a4 4 0 0 1-4-5z"/>
    <path class="valve" d="M73 44h14v22H73z"/>
    <path class="guard" d="M38 36h84M46 36l4 36M114 36l-4 36"/>
    <rect class="shell-plate" x="14" y="62" width="132" height="190" rx="46"/>
    <path class="shade" d="M100 62a46 46 0 0 1 46 46v98a46 46 0 0 1-46 46c34-20 34-170 0-190z"/>
    <path class="seam" d="M14 160h132"/>
    <path class="shine" d="M28 140v-30a34 34 0 0 1 16-29"/>
    <rect class="window" x="54" y={window_top - 5} width="52" height={window_height + 10} rx="9"/>
    <Gas percent={level.high} class="gas high"/>
    <Gas percent={level.typical} class="gas typical"/>
    <Gas percent={level.low} class="gas low"/>
    for quarter in 1..=3 { <path class="tick" d="M59 {top_of(quarter * 25)}h9"/> }
  </svg>
}

view Gas(percent: Int, ...rect) {
  <rect x="59" y={top_of(percent)} width="42" height={height_of(percent)} rx="4" .../>
}

// The regulator, its hose and a lit ring.
view Burner() {
  <path class="hose" d="M84 22h36c70 0 30 90 38 180c2 30 0 46 30 46"/>
  <rect class="iron" x="68" y="12" width="24" height="34" rx="6"/>
  <g class="flame">
    <path class="outer" d="M210 160c6 20 24 30 24 47a24 19 0 0 1-48 0c0-17 18-27 24-47z"/>
    <path class="inner" d="M210 190c4 10 12 14 12 24a12 10 0 0 1-24 0c0-10 8-14 12-24z"/>
  </g>
  <path class="iron" d="M188 228h44v8h10a6 6 0 0 1 6 6v27h-9v-9h-58v9h-9v-27a6 6 0 0 1 6-6h10z"/>
}
