// The interpreter's phrasebook, which has a compliment for every complaint.

// A town is named for a virtue.
pub table Town   | title: Str       | virtue: Str {
  great_bracing  | "Great Bracing"  | "bracing"
  little_hurry   | "Little Hurry"   | "unhurried"
  dewy_hollow    | "Dewy Hollow"    | "dewy"
  market_lively  | "Market Lively"  | "lively"
  cosy_nook      | "Cosy Nook"      | "cosy"
  restful_green  | "Restful Green"  | "restful"
  fragrant_wells | "Fragrant Wells" | "fragrant"
  upper_crust    | "Upper Crust"    | "exclusive"
  old_timeless   | "Old Timeless"   | "timeless"
  nimble_ford    | "Nimble Ford"    | "nimble"
  glossy_spa     | "Glossy Spa"     | "glossy"
  shapely_down   | "Shapely Down"   | "shapely"
}

pub table Grievance | town: Town {
  cold              | :great_bracing
  late              | :little_hurry
  damp              | :dewy_hollow
  loud              | :market_lively
  tiny              | :cosy_nook
  dull              | :restful_green
  smelly            | :fragrant_wells
  costly            | :upper_crust
  ancient           | :old_timeless
  wobbly            | :nimble_ford
  greasy            | :glossy_spa
  lumpy             | :shapely_down
}

// What a card complains about, and the name of the road that flatters it.
pub table Subject | road_name: Str {
  soup            | "Ambrosia Way"
  anthem          | "Songbird Lane"
  hotel           | "Palace Parade"
  speech          | "Eloquent Row"
  railway         | "Marvel Mile"
  crown           | "Glory Crescent"
  weather         | "Halcyon Drive"
  coffee          | "Nectar Street"
  museum          | "Paragon Place"
  parrot          | "Phoenix Road"
  navy            | "Gallant Quay"
  cake            | "Divine Terrace"
  garden          | "Eden Walk"
  castle          | "Majestic Mall"
}

// Two complaints are never translated by the same compliment.
claim every a: Grievance {
  every b: Grievance { a == b or a.town != b.town }
}

claim every a: Town {
  every b: Town { a == b or (a.title != b.title and a.virtue != b.virtue) }
}

claim every a: Subject {
  every b: Subject { a == b or a.road_name != b.road_name }
}
