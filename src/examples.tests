// The exhibitions that the scenes are played in, with results that were worked out by hand.
import ../share/measures { Gap, Layout, Length, Wall, one_wall }
import ./exhibitions { Plan }

pub type Member = ann | bo | cy | di | eve
pub type Secretary = admin | sam

// `paintings` are in the order of entry, and a ballot has their titles, best first. If no ballots
// are given, five judges who enter nothing rank them as entered, so that's the jury's order.
pub data Example {
  plan: Plan,
  paintings: List<(Text, Member, Length)> = [],
  ballots: List<(Member, List<Text>)> = [],
  secretary: Secretary = :admin,
}

pub fn plan_with(walls: [(Str, Length)], gap: Gap) -> Plan {
  listed = List.filled_by(walls.size, id => Wall { id, name: walls[id].0, width: walls[id].1 })
  Plan { title: "Corners", layout: Layout { walls: listed, gap }, entry_limit: 10 }
}

// ## One wall

// The jury's order is Sea, Market, Boats, Hills, Drums. The first works take 280 cm with their
// gaps, which leaves Market and Drums in reserve.
pub const spring = Example {
  plan: Plan { title: "Spring", layout: one_wall(300, gap: 10), entry_limit: 2 },
  paintings: [
    ("Sea", :ann, 100),
    ("Market", :ann, 60),
    ("Boats", :bo, 90),
    ("Drums", :bo, 50),
    ("Hills", :cy, 70),
  ],
  ballots: [
    (:ann, ["Boats", "Hills", "Drums"]),
    (:bo, ["Sea", "Market", "Hills"]),
    (:cy, ["Sea", "Market", "Boats", "Drums"]),
  ],
}

// The jury's order is Market, Sea, Hills, and the wall holds two of them.
pub const room_for_two = Example {
  plan: Plan { title: "Small", layout: one_wall(200, gap: 0) },
  paintings: [("Sea", :ann, 100), ("Hills", :bo, 100), ("Market", :cy, 100)],
  ballots: [
    (:cy, ["Sea", "Hills"]),
    (:ann, ["Market", "Hills"]),
    (:bo, ["Market", "Sea"]),
    (:di, ["Market", "Sea", "Hills"]),
    (:eve, ["Market", "Sea", "Hills"]),
  ],
  secretary: :sam,
}

// ## Several walls

// Front has Market, Boats and Rain, Door has Hills, and Back has Sea. Market is an extra.
pub const three_walls = Example {
  plan: plan_with([("Front", 200), ("Door", 100), ("Back", 160)], 10),
  paintings: [
    ("Sea", :ann, 120),
    ("Market", :ann, 60),
    ("Hills", :bo, 100),
    ("Boats", :cy, 70),
    ("Drums", :di, 170),
    ("Rain", :eve, 40),
    ("Palms", :bo, 50),
  ],
}

// Front has Boats, Market and Rain, Door has Sea, and Back has Hills. Market is an extra.
pub const sea_by_the_door = Example {
  plan: plan_with([("Front", 250), ("Door", 110), ("Back", 180)], 10),
  paintings: [
    ("Sea", :ann, 100),
    ("Hills", :bo, 120),
    ("Boats", :cy, 90),
    ("Market", :ann, 60),
    ("Rain", :di, 70),
    ("Drums", :eve, 200),
    ("Palms", :bo, 110),
  ],
  secretary: :sam,
}

// The same, but Ann's Sea and Cy's Boats have one title.
pub const two_untitled = Example {
  ..sea_by_the_door,
  paintings: sea_by_the_door.paintings.map(((title, painter, width)) => {
    (if title is "Sea" | "Boats" { Text("Untitled") } else { title }, painter, width)
  }),
}

// East has Sea and Market, and West has Hills. Palms would fit West, but not East beside Market.
pub const palms_fits_west = Example {
  plan: plan_with([("East", 100), ("West", 120)], 0),
  paintings: [("Sea", :ann, 50), ("Hills", :bo, 120), ("Market", :ann, 50), ("Palms", :bo, 50)],
}

// East has Sea and Market, and West has Hills. Palms would only fit East, in Market's place.
pub const palms_fits_east = Example {
  plan: plan_with([("East", 180), ("West", 60)], 0),
  paintings: [("Sea", :ann, 100), ("Hills", :bo, 60), ("Market", :ann, 50), ("Palms", :bo, 80)],
}

// East has Sea, and West has Hills. Nothing fits the nook.
pub const with_a_nook = Example {
  plan: plan_with([("East", 100), ("West", 100), ("Nook", 50)], 0),
  paintings: [("Sea", :ann, 60), ("Hills", :bo, 60), ("Boats", :cy, 70)],
}

// Thirty paintings of 30 cm, on two walls with long names.
pub const crowded = Example {
  plan: plan_with([("N".repeat(40)[..], 900), ("W".repeat(40)[..], 600)], 5),
  paintings: List.filled_by(30, at => (Text("Study"), Member.all[at % 3], Length(30))),
}
