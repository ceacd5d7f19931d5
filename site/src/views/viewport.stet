// How wide a tree is drawn, which follows the window's width.
import ../drawing/layout { narrow_width, wide_width }

pub var drawing_width = wide_width

task follow_window {
  loop {
    @drawing_width = if Window.size().0 < 520 { narrow_width } else { wide_width }
    await Window.wait_for(["resize"])
  }
}
