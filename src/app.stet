// The state of the whole program.
import ./dam
import ./profile { Measure }
import ./viewer { Viewer }

pub table Page | title: Str {
  map          | "Map"
  profiles     | "Profiles"
  rate         | "Rate"
  readings     | "Readings"
  findings     | "Findings"
  dam          | "Dam"
}

// How many round numbers the scale has been narrowed by, for when one wild survey dwarfs the rest.
pub type Gain = Int where 0 <= it <= 9

// Each borehole keeps its own cursor and baseline.
pub data App {
  viewers: List<Viewer>,
  current: Size = 0,
  page: Page = :map,
  measure: Measure = :total,
  is_zoomed: Bool = false,
  gain: Gain = 0,
  shows_help: Bool = false,
}

// With triggers, it starts on the Dam page's first entry.
pub fn App.new(take viewers: List<Viewer>) -> App {
  var state = App { viewers }
  if state.has_triggers() {
    state.page = :dam
    state.go_to_entry(0)
  }

  state
}

pub fn App.viewer(self) -> edit Viewer { @viewers[@current] }

// A file of triggers has to have one, so this says whether there was such a file.
pub fn App.has_triggers(self) -> Bool { @viewers.any(view => not view.study.triggers.is_empty()) }

pub fn App.move_to_borehole(edit self, count: Int) {
  @current = (@current + count).floor_mod(@viewers.size)
  @gain = 0
}

// The boreholes' positions, worst first.
pub fn App.entries(self) -> List<Size> { dam.order(@viewers.map(view => view.standing)) }

pub fn App.current_entry(self) -> Size {
  @entries().find(@current) else panic("every borehole has an entry")
}

pub fn App.go_to_entry(edit self, entry: Size) {
  chosen = @entries()[entry]
  if chosen != @current { @move_to_borehole(chosen - @current) }
}

pub fn App.move_to_entry(edit self, count: Int) {
  @go_to_entry((@current_entry() + count).clamp(0, @viewers.size - 1))
}

pub fn App.open_entry(edit self) {
  @page = :map
  @viewer().go_to(@viewer().hole().latest())
}

pub fn App.switch_measure(edit self) {
  @measure = if @measure == :total { :step } else { :total }
}

pub fn App.change_gain(edit self, change: Int) {
  if Gain.of(@gain + change) is some(gain) { @gain = gain }
}
