// Storms to start a drill from.
import ./track { Radius, Strength, Track, Waypoint }
import ./clock { Hour }

pub table Scenario | label: Str {
  crossing         | "Straight across"
  recurving        | "Turning north"
  stalling         | "Stalling in the south"
  giant            | "Super typhoon"
}

pub fn Scenario.track(self) -> Track {
  Track(match self {
    :crossing => [
      at(0, 1150, 600, 110, [100, 80, 60, 80]),
      at(18, 985, 565, 165, [160, 125, 100, 130]),
      at(38, 750, 462, 205, [200, 150, 115, 160]),
      at(60, 450, 318, 150, [165, 130, 100, 135]),
      at(96, 50, 190, 90, [90, 70, 60, 70]),
    ]
    :recurving => [
      at(0, 1160, 720, 100, [90, 70, 60, 70]),
      at(18, 960, 610, 150, [120, 100, 70, 90]),
      at(36, 800, 450, 215, [150, 130, 90, 110]),
      at(56, 800, 200, 180, [150, 150, 80, 90]),
      at(96, 1150, 90, 100, [110, 130, 60, 60]),
    ]
    :stalling => [
      at(0, 1160, 620, 120, [90, 70, 60, 80]),
      at(16, 880, 585, 160, [120, 100, 80, 100]),
      at(30, 700, 550, 185, [140, 110, 90, 120]),
      at(56, 545, 525, 170, [130, 110, 90, 120]),
      at(72, 250, 535, 130, [100, 90, 70, 90]),
      at(96, 50, 680, 80, [70, 60, 50, 60]),
    ]
    :giant => [
      at(0, 1150, 720, 190, [170, 150, 120, 150]),
      at(16, 985, 610, 260, [270, 230, 200, 230]),
      at(32, 750, 480, 280, [310, 250, 220, 260]),
      at(52, 455, 290, 200, [250, 210, 200, 210]),
      at(96, 50, 40, 110, [130, 110, 90, 110]),
    ]
  })
}

// The ready-made storm that has just this track. Any other track is a chief's own.
pub fn scenario_of(track: Track) -> Scenario? {
  claim (result is none) == Scenario.all.all(scenario => scenario.track() != track)

  Scenario.all.first_where(scenario => scenario.track() == track)
}

fn at(hour: Hour, x: Int, y: Int, strength: Strength, radii: [Radius; 4]) -> Waypoint {
  Waypoint { hour, x, y, strength, radii }
}
