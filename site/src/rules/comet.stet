// The comet together with all that it has shed. Other modules can only change either one through
// the methods here, so the rules hold whatever the rest of the program does.
import ./nucleus { Brush, Nucleus, PatchId, erupts_by_the_rule, patch_count, starting_mass }
import ./patch { Light, sheds_its_share, thaw_point }
import ./trail { Source, Trail }

pub type Comet { pub readonly nucleus: Nucleus, pub readonly trail: Trail }
  claim @nucleus.mass() + @trail.total.mass() == starting_mass
  // The same, part by part, so that it doesn't rest on the functions that add up a mass.
  claim @nucleus.core
      + @nucleus.patches.sum(patch => patch.ice + patch.dust)
      + @trail.total.gas
      + @trail.total.dust
    == starting_mass
  // Only the passing of time sheds anything, or warms a patch.
  claim every method except [tick] { is_same_moment(old self, self) }
  // The page never shows the comet taking back anything that it has shed.
  claim every method {
    @shares().gas >= old @shares().gas and @shares().dust >= old @shares().dust
  }

pub spec fn is_same_moment(before: Comet, after: Comet) -> Bool {
  identical(after.trail, before.trail) and every id in 0..patch_count {
    after.nucleus.patches[id].warmth == before.nucleus.patches[id].warmth
  }
}

pub fn Comet.new() -> Comet {
  claim result.trail.now == 0 and result.nucleus.patches.all(patch => patch.warmth == 0)

  Comet { nucleus: Nucleus.new(), trail: Trail.new() }
}

pub fn Comet.paint(edit self, id: PatchId, brush: Brush) {
  // It lays what the brush holds, unless the core is dug out. Scraping always works.
  claim if brush == :rock or not old @nucleus.is_dug_out() {
    @nucleus.patches[id].ice == brush.ice_laid and @nucleus.patches[id].dust == brush.dust_laid
  }

  @nucleus.paint(id, brush)
}

// One tick passes, with each patch in the light that's given for it.
pub fn Comet.tick(edit self, lights: [Light], source: Source) {
  require lights.size == patch_count

  claim every id in 0..patch_count {
    erupts_by_the_rule((old @nucleus).patches[id], @nucleus.patches[id], lights[id])
  }

  claim every id in 0..patch_count {
    sheds_its_share((old @nucleus).patches[id], @nucleus.patches[id], source.is_outburst)
  }

  // What the patches lost in this tick is in the puff that bears this tick's time.
  claim @trail.newest().released_at == @trail.now == old @trail.now + 1
  claim @trail.newest().plume.mass() == old @nucleus.mass() - @nucleus.mass()
  claim @trail.newest().plume.gas == old @nucleus.surface_ice() - @nucleus.surface_ice()
  claim @trail.newest().plume.dust == old @nucleus.surface_dust() - @nucleus.surface_dust()
  claim identical(@trail.newest().source, source)

  // The totals on the page grow by just that, and the older puffs stay as they were.
  claim @trail.total.gas == old @trail.total.gas + @trail.newest().plume.gas
  claim @trail.total.dust == old @trail.total.dust + @trail.newest().plume.dust
  claim @trail.carries_on_from(old @trail)

  // A comet in the dark loses nothing.
  claim if lights.all(light => light == 0) { @trail.newest().plume.mass() == 0 }

  // A frozen patch stays frozen, and loses nothing, in a light that's too weak to thaw it.
  claim every id, before in (old @nucleus).patches {
    after = @nucleus.patches[id]
    if before.warmth < thaw_point and lights[id] < thaw_point {
      after.warmth < thaw_point and after.ice == before.ice and after.dust == before.dust
    }
  }

  @trail.add(@nucleus.bask(lights, source.is_outburst), source)
}

// Where the starting mass is now, in thousandths.
pub data Shares { comet: Int, gas: Int, dust: Int }

const thousandth = starting_mass / 1000

// The gas and the dust are each rounded to the nearest, and the comet gets the rest, so that the
// figures on the page add up too. Their halves round opposite ways, or it could be a whole one out.
pub fn Comet.shares(self) -> Shares {
  claim result.comet + result.gas + result.dust == 1000
  claim is_share_of(result.comet, @nucleus.mass())
  claim is_share_of(result.gas, @trail.total.gas) and is_share_of(result.dust, @trail.total.dust)

  gas = (@trail.total.gas + thousandth / 2) / thousandth
  dust = (@trail.total.dust + thousandth / 2 - 1) / thousandth
  Shares { comet: 1000 - gas - dust, gas, dust }
}

spec fn is_share_of(share: Int, mass: Int) -> Bool {
  (share - 1) * starting_mass < mass * 1000 < (share + 1) * starting_mass
}
