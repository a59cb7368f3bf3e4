// What a skywatcher changed while the clock stood at one tick, kept so that it can be replayed.
// Only the outcome is kept, so it stays small however long they work on a comet that's paused.
import ./physics/orbit { Orbit }
import ./physics/wind { Sweep }
import ./rules/nucleus { Brush }
import ./scene { Scene }

// `paint` has the last brush that changed each patch, by its id.
pub data Changes {
  paint: Map<Int, Brush> = Map(),
  spin: F32? = none,
  thrown: Orbit? = none,
  sweep: Sweep? = none,
  holds_off_cracks: Bool = false,
  primes_outburst: Bool = false,
}

pub fn Changes.redo(self, edit scene: Scene) {
  // The patches are all scraped first, so that the core can spare the paint in any order.
  for id, _ in @paint { scene.flight.paint_patches([id], :rock) }
  for id, brush in @paint { scene.flight.paint_patches([id], brush) }

  if @spin is some(spin) { scene.flight.spin = spin }
  if @thrown is some(orbit) { scene.flight.set_off_on(orbit) }
  if @sweep is some(sweep) { scene.wind.restore_sweep(sweep) }
  if @holds_off_cracks { scene.weathering.hold_off() }
  if @primes_outburst { scene.flight.prime() }
}
