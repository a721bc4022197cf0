// The state of the whole program.
import ./viewer { Viewer }

pub table Page | title: Str {
  readings     | "Readings"
}

// Each borehole keeps its own cursor and baseline.
pub data App { viewers: List<Viewer>, current: Size = 0, page: Page = :readings }

pub fn App.viewer(self) -> edit Viewer { @viewers[@current] }

pub fn App.move_to_borehole(edit self, count: Int) {
  @current = (@current + count).floor_mod(@viewers.size)
}
