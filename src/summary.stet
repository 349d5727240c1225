// What a run prints once it has saved its files.
import ./scene { FrameRate, Scene, seconds_at }
import ./title { Title }

// These two lines are all of a plain run's summary, and the start of a title's.
pub fn of_run(frames: Int, fps: FrameRate, best: Scene) -> Text {
  "frames: {frames}, at {fps} a second\n"
    + "most visible: {seconds_at(best.step).to_fixed(3)} s, "
    + "with {best.stone.wet_pixels.with_noun("wet pixel", "wet pixels")}"
}

pub fn of_title(plan: Title, fps: FrameRate, best: Scene) -> Text {
  (first, last) = (plan.step_at(0), plan.step_at(plan.frames() - 1))
  of_run(plan.frames(), fps, best)
    + "\ntitle: {plan.writing} writing, {plan.held} held, {plan.fading} fading, "
    + "from {seconds_at(first).to_fixed(3)} s to {seconds_at(last).to_fixed(3)} s"
}
