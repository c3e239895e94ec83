// Who comes to a stranding, and what they want. Every taste on the page is a constant from here.
import json { Json }
import ./goods { Tastes }

pub table Neighbor | title: Str | tastes: Tastes {
  gunnhild         | "Gunnhild" | Tastes { meat: 6, blubber: 2, bone: 1 }
  ketil            | "Ketil"    | Tastes { meat: 1, blubber: 6, bone: 2 }
  thora            | "Thora"    | Tastes { meat: 2, blubber: 1, bone: 6 }
  ulf              | "Ulf"      | Tastes { meat: 3, blubber: 3, bone: 3 }
  sigrid           | "Sigrid"   | Tastes { meat: 4, blubber: 5, bone: 0 }
  orm              | "Orm"      | Tastes { meat: 0, blubber: 4, bone: 5 }
  asa              | "Asa"      | Tastes { meat: 5, blubber: 0, bone: 4 }
  hrafn            | "Hrafn"    | Tastes { meat: 5, blubber: 3, bone: 1 }
}

pub Neighbor is Json

// What the cutter's own farm is short of when a whale comes ashore.
pub table Need | title: Str | tastes: Tastes {
  lamps        | "Lamps"    | Tastes { meat: 2, blubber: 5, bone: 2 }
  larder       | "Larder"   | Tastes { meat: 5, blubber: 2, bone: 2 }
  roof         | "Roof"     | Tastes { meat: 2, blubber: 2, bone: 5 }
  feast        | "Feast"    | Tastes { meat: 4, blubber: 4, bone: 1 }
  boat         | "Boat"     | Tastes { meat: 1, blubber: 4, bone: 4 }
  sledge       | "Sledge"   | Tastes { meat: 4, blubber: 1, bone: 4 }
  debt         | "Debt"     | Tastes { meat: 3, blubber: 3, bone: 3 }
}

pub Need is Json
