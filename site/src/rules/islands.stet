// The made-up Veyra Islands: their districts, depots and ferries, and the ways between them.
import ./geometry { Point, Spot, cover, point }

pub type Island = veyra | emba | maruna | senna | tolo | orosa | quilo

// A line starts to take damage above its poles' rating, which is in km/h.
pub table Poles | rating: Int {
  wooden        | 80
  concrete      | 110
  steel         | 140
}

// A district's lines run from its town along each of its roads, and out to one far corner.
pub table District | label: Str | island: Island | poles: Poles | town: Point     | corner: Point {
  aluna            | "Aluna"    | :veyra         | :wooden      | point(470, 115) | point(505, 72)
  bakri            | "Bakri"    | :veyra         | :concrete    | point(595, 122) | point(628, 76)
  corvo            | "Corvo"    | :veyra         | :concrete    | point(705, 158) | point(716, 203)
  dalisa           | "Dalisa"   | :veyra         | :wooden      | point(608, 218) | point(566, 226)
  emba             | "Emba"     | :emba          | :wooden      | point(900, 148) | point(893, 94)
  faro             | "Faro"     | :maruna        | :wooden      | point(555, 380) | point(572, 428)
  galang           | "Galang"   | :maruna        | :steel       | point(660, 398) | point(732, 422)
  hinala           | "Hinala"   | :maruna        | :concrete    | point(760, 368) | point(752, 330)
  iloa             | "Iloa"     | :maruna        | :concrete    | point(650, 472) | point(690, 478)
  jari             | "Jari"     | :senna         | :concrete    | point(330, 295) | point(366, 276)
  kessa            | "Kessa"    | :senna         | :wooden      | point(352, 392) | point(382, 430)
  lomi             | "Lomi"     | :tolo          | :wooden      | point(925, 472) | point(962, 470)
  mirra            | "Mirra"    | :orosa         | :wooden      | point(492, 645) | point(500, 604)
  nuvo             | "Nuvo"     | :orosa         | :concrete    | point(605, 658) | point(588, 716)
  osha             | "Osha"     | :orosa         | :wooden      | point(725, 642) | point(722, 602)
  pandi            | "Pandi"    | :orosa         | :concrete    | point(818, 705) | point(790, 736)
  quilo            | "Quilo"    | :quilo         | :wooden      | point(288, 642) | point(304, 686)
}

// Any depot can be a staging site. Each is an hour's drive from its district's town.
pub table Depot  | label: Str       | district: District | position: Point {
  aluna_yard     | "Aluna yard"     | :aluna             | point(425, 92)
  corvo_airfield | "Corvo airfield" | :corvo             | point(716, 114)
  emba_wharf     | "Emba wharf"     | :emba              | point(940, 120)
  galang_works   | "Galang works"   | :galang            | point(668, 355)
  jari_quarry    | "Jari quarry"    | :jari              | point(298, 270)
  mirra_mill     | "Mirra mill"     | :mirra             | point(490, 694)
  pandi_camp     | "Pandi camp"     | :pandi             | point(836, 747)
  quilo_school   | "Quilo school"   | :quilo             | point(246, 630)
}

// A ferry sails both ways. Its hours are from town to town, with the loading of trucks.
pub table Ferry | from: District | to: District | hours: Int | from_pier: Point | to_pier: Point {
  aluna_jari    | :aluna         | :jari        | 6          | point(425, 155)  | point(335, 235)
  corvo_emba    | :corvo         | :emba        | 4          | point(770, 178)  | point(848, 165)
  dalisa_faro   | :dalisa        | :faro        | 4          | point(590, 272)  | point(590, 335)
  emba_hinala   | :emba          | :hinala      | 7          | point(880, 205)  | point(815, 345)
  faro_kessa    | :faro          | :kessa       | 5          | point(495, 365)  | point(405, 385)
  hinala_lomi   | :hinala        | :lomi        | 4          | point(810, 395)  | point(885, 440)
  iloa_nuvo     | :iloa          | :nuvo        | 5          | point(660, 525)  | point(640, 598)
  kessa_quilo   | :kessa         | :quilo       | 7          | point(345, 455)  | point(275, 590)
  lomi_pandi    | :lomi          | :pandi       | 7          | point(940, 530)  | point(865, 680)
  mirra_quilo   | :mirra         | :quilo       | 5          | point(430, 625)  | point(345, 650)
}

pub data Road { from: District, to: District, hours: Int }

pub const roads: List<Road> = [
  Road { from: :aluna, to: :bakri, hours: 3 },
  Road { from: :bakri, to: :corvo, hours: 2 },
  Road { from: :bakri, to: :dalisa, hours: 2 },
  Road { from: :corvo, to: :dalisa, hours: 3 },
  Road { from: :faro, to: :galang, hours: 2 },
  Road { from: :galang, to: :hinala, hours: 2 },
  Road { from: :galang, to: :iloa, hours: 2 },
  Road { from: :jari, to: :kessa, hours: 2 },
  Road { from: :mirra, to: :nuvo, hours: 2 },
  Road { from: :nuvo, to: :osha, hours: 3 },
  Road { from: :osha, to: :pandi, hours: 2 },
]

// Where a district's lines end. Two districts share the road between them half and half.
pub fn District.line_ends(self) -> List<Point> {
  // Crews drive to every pier and depot, so the wind has to be watched on the way to each.
  claim every ferry in Ferry.all {
    (if ferry.from == self { is_among(ferry.from_pier, result) })
      and (if ferry.to == self { is_among(ferry.to_pier, result) })
  }

  claim every depot in Depot.all {
    if depot.district == self { is_among(depot.position, result) }
  }

  var ends: List<Point> = [@corner]
  for road in roads {
    if road.from == self or road.to == self { ends.push(road.from.town.toward(road.to.town, 0.5)) }
  }

  for ferry in Ferry.all {
    if ferry.from == self { ends.push(ferry.from_pier) }
    if ferry.to == self { ends.push(ferry.to_pier) }
  }

  for depot in Depot.all {
    if depot.district == self { ends.push(depot.position) }
  }

  ends
}

spec fn is_among(wanted: Point, ends: [Point]) -> Bool {
  any end in ends { identical(end, wanted) }
}

// Anything that has closing and reopening times.
pub type Place = district(District) | depot(Depot) | ferry(Ferry)

pub const places: List<Place> = District.all.map(district => Place.district(district))
  + Depot.all.map(depot => Place.depot(depot))
  + Ferry.all.map(ferry => Place.ferry(ferry))

pub fn Place.label(self) -> Text {
  match self {
    :district(district) => district.label
    :depot(depot) => depot.label
    :ferry(ferry) => "{ferry.from.label}–{ferry.to.label} ferry"
  }
}

pub fn Place.position(self) -> Point {
  match self {
    :district(district) => district.town
    :depot(depot) => depot.position
    :ferry(ferry) => ferry.from_pier.toward(ferry.to_pier, 0.5)
  }
}

// A place is too windy if any part of it is: any of a district's lines, or any of a ferry's route.
pub fn Place.spots(self) -> List<Spot> {
  match self {
    :district(district) => district.line_ends().flat_map(end => cover(district.town, end))
    :depot(depot) => [Spot { center: depot.position }]
    :ferry(ferry) => cover(ferry.from_pier, ferry.to_pier)
  }
}
