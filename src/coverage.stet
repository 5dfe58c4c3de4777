// All the positions from which one shot can be taken.
import ./axis { Half }
import ./floor { Floor, Point }
import ./shots { Setup, Shot }
import ./sight { View }

pub data Coverage {
  shot: Shot,
  setups: List<Setup>,
  across_the_line: List<Point> = [],  // These would work, if they weren't on the wrong side.
}

// There's a coverage for each shot, and all its setups are on free floor and work.
pub spec fn are_sound(room: Floor, wanted: [Shot], coverages: [Coverage]) -> Bool {
  coverages.size == wanted.size and every index, found in coverages {
    found.shot == wanted[index]
      and every setup in found.setups { is_sound(room, found.shot, setup) }
  }
}

spec fn is_sound(room: Floor, shot: Shot, setup: Setup) -> Bool {
  room.free.has(setup.camera) and shot.works(room, setup.camera, setup.aim.ray())
}

// Tries each shot from each free point.
pub fn survey(room: Floor, wanted: [Shot]) -> List<Coverage> {
  claim are_sound(room, wanted, result)

  views = room.free.map(camera => View(room, camera))
  wanted.map(shot => Coverage { shot, setups: usable_setups(shot, views) })
}

fn usable_setups(shot: Shot, views: [View]) -> List<Setup> {
  claim every setup in result {
    any view in views { is_sound(view.room, shot, setup) }
  }

  views.filter_map(view => if shot.seek(view) is :usable(setup) { setup } else { none })
}

pub fn Coverage.kept_to(self, half: Half) -> Coverage {
  claim result.shot == @shot
  claim every setup in result.setups { @setups.has(setup) and half.has(setup.camera) }
  claim every setup in @setups {
    if half.has(setup.camera) { result.setups.has(setup) }
  }

  Coverage {
    shot: @shot,
    setups: @setups.filter(setup => half.has(setup.camera)),
    across_the_line: @setups.map(setup => setup.camera).filter(camera => not half.has(camera)),
  }
}

pub fn Coverage.setup_at(self, camera: Point) -> Setup? {
  @setups.first_where(setup => setup.camera == camera)
}

pub fn Coverage.is_possible(self) -> Bool { not @setups.is_empty() }
