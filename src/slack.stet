// Working on one string in the side view.
part of app

pub fn App.move_along(edit self, by: Int) {
  id = @selected else return
  @piece = (@piece + by).clamp(0, @plan.string(id).far_tail())
}
