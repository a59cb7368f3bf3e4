// The comet together with all that it has shed. Other modules can only change either one through
// the methods here, so the rules hold whatever the rest of the program does.
import ./nucleus { Brush, Nucleus, PatchId, erupts_by_the_rule, patch_count, starting_mass }
import ./patch { Light }
import ./trail { Source, Trail }

pub type Comet { pub readonly nucleus: Nucleus, pub readonly trail: Trail }
  claim @nucleus.mass() + @trail.total.mass() == starting_mass

pub fn Comet.new() -> Comet { Comet { nucleus: Nucleus.new(), trail: Trail.new() } }

pub fn Comet.paint(edit self, id: PatchId, brush: Brush) {
  claim identical(@trail, old @trail)

  @nucleus.paint(id, brush)
}

// One tick passes, with each patch in the light that's given for it.
pub fn Comet.tick(edit self, lights: [Light], source: Source) {
  require lights.size == patch_count

  claim every id in 0..patch_count {
    erupts_by_the_rule((old @nucleus).patches[id], @nucleus.patches[id], lights[id])
  }

  // What the patches lost in this tick is in the puff that bears this tick's time.
  claim @trail.newest().released_at == @trail.now == old @trail.now + 1
  claim @trail.newest().plume.mass() == old @nucleus.mass() - @nucleus.mass()
  claim @trail.newest().plume.gas == old @nucleus.surface_ice() - @nucleus.surface_ice()

  // A comet in the dark loses nothing.
  claim if lights.all(light => light == 0) { @trail.newest().plume.mass() == 0 }

  @trail.add(@nucleus.bask(lights), source)
}

// Where the starting mass is now, in thousandths.
pub data Shares { comet: Int, gas: Int, dust: Int }

// The running totals are rounded, and not the parts, so that the figures on the page add up too.
pub fn Comet.shares(self) -> Shares {
  claim result.comet + result.gas + result.dust == 1000
  claim is_share_of(result.comet, @nucleus.mass())
  claim is_share_of(result.gas, @trail.total.gas) and is_share_of(result.dust, @trail.total.dust)

  left = @nucleus.mass()
  comet = thousandths(left)
  with_gas = thousandths(left + @trail.total.gas)
  with_dust = thousandths(left + @trail.total.mass())
  Shares { comet, gas: with_gas - comet, dust: with_dust - with_gas }
}

fn thousandths(mass: Int) -> Int { mass * 1000 / starting_mass }

spec fn is_share_of(share: Int, mass: Int) -> Bool {
  (share - 1) * starting_mass < mass * 1000 < (share + 1) * starting_mass
}
