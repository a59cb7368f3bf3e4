// The solid part of the comet: a core, with patches all over it.
import ./patch {
  Layer, Light, Patch, Plume, full_patch, sheds_its_share, thaw_point, warms_by_the_light,
}

pub const patch_count = 120
pub type PatchId = Int where 0 <= it < patch_count

// The core ends as bare rock of this mass, which can't be dug up.
pub const rock_mass = 40 * full_patch
pub const starting_mass = 240 * full_patch

// What a patch is made of once it has been painted. The dust has a little ice in it, since it
// couldn't erupt without any.
pub table Brush | label: Str | ice_laid: Layer | dust_laid: Layer {
  ice           | "Ice"      | full_patch      | 0
  dust          | "Dust"     | full_patch / 5  | full_patch * 4 / 5
  rock          | "Scrape"   | 0               | 0
}

pub type Nucleus { pub readonly core: Size, pub readonly patches: List<Patch> }
  where patches.size == patch_count
  claim @core >= rock_mass

pub fn Nucleus.new() -> Nucleus {
  claim result.mass() == starting_mass
  claim result.patches.all(patch => patch.warmth == 0)

  Nucleus { core: starting_mass, patches: List.filled(patch_count, Patch {}) }
}

pub fn Nucleus.mass(self) -> Int { @core + @patches.sum(patch => patch.mass()) }

pub fn Nucleus.surface_ice(self) -> Int { @patches.sum(patch => patch.ice) }

pub spec fn Nucleus.surface_dust(self) -> Int { @patches.sum(patch => patch.dust) }

// Whether the core has too little left in it to fill a bare patch.
pub fn Nucleus.is_dug_out(self) -> Bool { @core - full_patch < rock_mass }

// Paint is dug out of the core, and whatever it covers is buried there, so painting adds no mass.
// It does nothing if the core can't spare enough.
pub fn Nucleus.paint(edit self, id: PatchId, brush: Brush) {
  spec before = old @patches[id]
  spec can_spare = old @core + before.mass() - brush.ice_laid - brush.dust_laid >= rock_mass

  claim @mass() == old @mass()
  claim if can_spare {
    @patches[id] == Patch { ..before, ice: brush.ice_laid, dust: brush.dust_laid }
  }

  claim if not can_spare { identical(self, old self) }
  claim every other in 0..patch_count { other == id or @patches[other] == (old @patches)[other] }

  painted = Patch { ..@patches[id], ice: brush.ice_laid, dust: brush.dust_laid }
  core = @core + @patches[id].mass() - painted.mass()
  if core < rock_mass { return }
  @core = core
  @patches[id] = painted
}

// The rule for eruptions, in terms of a patch before and after one tick in this light.
pub spec fn erupts_by_the_rule(before: Patch, after: Patch, light: Light) -> Bool {
  if not warms_by_the_light(before, after, light) { return false }

  if light > 0 and after.warmth >= thaw_point and before.ice > 0 {
    after.ice < before.ice and after.dust <= before.dust
  } else {
    after.ice == before.ice and after.dust == before.dust
  }
}

// Leaves each patch in its own light for one tick, and returns all that they shed.
pub fn Nucleus.bask(edit self, lights: [Light], is_outburst: Bool = false) -> Plume {
  require lights.size == patch_count
  claim @mass() + result.mass() == old @mass()
  claim result.gas == old @surface_ice() - @surface_ice()
  claim result.dust == old @surface_dust() - @surface_dust()
  claim @core == old @core
  claim every id in 0..patch_count {
    erupts_by_the_rule((old @patches)[id], @patches[id], lights[id])
  }

  claim every id in 0..patch_count {
    sheds_its_share((old @patches)[id], @patches[id], is_outburst)
  }

  var total = Plume {}
  for id in 0..patch_count {
    // Whatever has left the patches so far is in the plume.
    invariant @mass() + total.mass() == old @mass()

    total.add(@patches[id].bask(lights[id], is_outburst))
  }

  total
}
