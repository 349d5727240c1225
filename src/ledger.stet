// The table that says, for each frame, how much is visible and where the water is.
import ./scene { Scene, seconds_at }

pub const header = "frame,seconds,wet_pixels,dipped,brush,stone,air\n"

pub fn row(frame: Int, scene: Scene) -> Text {
  "{frame},{seconds_at(scene.step).to_fixed(3)},{scene.stone.wet_pixels},"
    + "{scene.dipped},{scene.brush.water()},{scene.stone.water},{scene.air}\n"
}
