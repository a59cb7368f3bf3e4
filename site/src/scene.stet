// All that there is in the sky at one moment, and all that settles what happens next.
import ./flight { Flight }
import ./physics/gas { GasTail }
import ./physics/wind { Wind }
import ./weathering { Weathering }

pub data Scene {
  flight: Flight,
  gas: GasTail = GasTail.new(),
  wind: Wind = Wind.new(),
  weathering: Weathering = Weathering.new(),
}

// The tick that it has come to.
pub fn Scene.now(self) -> Int { @flight.comet.trail.now }

pub fn Scene.tick(edit self) {
  @flight.tick()
  @weathering.tick(edit @flight)
  @wind.tick()
  if @flight.comet.trail.puffs.last() is some(newest) { @gas.tick(newest, @wind) }
}
