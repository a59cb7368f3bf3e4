// One press on the sky: what it's doing, and what each way of ending it leaves behind. A `pointer`
// is a place in the window, in CSS pixels.
import shading { Vec2 }
import ./highlight { Highlight }
import ./world { World }

// A press on the comet is aiming until it ends. Any other begins as a touch, which may yet be the
// first finger of a pinch, so it remembers the highlight that it replaced. Once it has moved, it's
// sliding if it began on dust, and is otherwise idle.
type Doing = aiming | touching(is_on_dust: Bool, replaced: Highlight?) | sliding | idle

pub type SkyPress { pub readonly pointer_id: Int, doing: Doing }

// A press is abandoned if its release is lost or the timeline moves. It's interrupted if a second
// finger joins it, or the browser cancels it.
pub table Ending | throws: Bool | takes_touch_back: Bool {
  released       | true         | false
  abandoned      | false        | false
  interrupted    | false        | true
}

pub fn SkyPress.begin(edit world: World, pointer_id: Int, pointer: Vec2) -> SkyPress {
  if world.is_on_comet(pointer) {
    world.catch_comet(pointer)
    return SkyPress { pointer_id, doing: :aiming }
  }

  replaced = copy world.highlight
  world.touch_dust(pointer)
  SkyPress { pointer_id, doing: :touching(is_on_dust: world.highlight is not none, replaced) }
}

// It has moved too far to be a tap, so its touch can no longer be taken back.
pub fn SkyPress.settle(edit self) {
  if @doing is :touching(is_on_dust, _) {
    @doing = if is_on_dust { :sliding } else { :idle }
  }
}

pub fn SkyPress.move_to(self, edit world: World, pointer: Vec2) {
  match @doing {
    :aiming => world.take_aim(pointer)
    :touching(true, _) | :sliding => world.touch_dust(pointer)
    :touching(false, _) | :idle => {}
  }
}

pub fn SkyPress.end(self, edit world: World, ending: Ending) {
  match @doing {
    :aiming => if ending.throws { world.let_go() } else { world.cancel_throw() }
    :touching(_, replaced) => if ending.takes_touch_back { world.restore_highlight(replaced) }
    :sliding | :idle => {}
  }
}
