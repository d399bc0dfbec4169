// The places that a bird can learn, and from which birds are released. Positions are approximate.
// Saved birds and releases name these, so don't remove, rename or move one.
import json { Json }
import ./geography { Coordinate, Point }

// A bird sees a landmark or its loft from this many meters away.
pub const sight = 4_000

pub table Landmark  | title: Str                         | east: Coordinate | north: Coordinate {
  // In and around the club's area
  mechelen          | "St Rumbold's Tower, Mechelen"     | 0                | 0
  antwerp           | "Antwerp Cathedral"                | -5_300           | 21_200
  kontich           | "Kontich water tower"              | -2_300           | 11_800
  lier              | "The Zimmer Tower, Lier"           | 6_400            | 11_100
  duffel            | "The Nete at Duffel"               | 2_200            | 7_300
  boom              | "The brickworks of Boom"           | -7_800           | 6_600
  bornem            | "Bornem Castle"                    | -17_300          | 7_900
  heist             | "The hill of Heist-op-den-Berg"    | 17_500           | 5_200
  putte             | "Putte church"                     | 10_600           | 2_900
  dendermonde       | "Dendermonde belfry"               | -26_600          | 200
  londerzeel        | "Londerzeel church"                | -12_500          | -2_900
  hofstade          | "The lakes of Hofstade"            | 2_200            | -4_900
  aarschot          | "The Orleans Tower, Aarschot"      | 25_000           | -4_900
  werchter          | "The meadows of Werchter"          | 15_500           | -6_600
  kampenhout        | "Kampenhout lock"                  | 8_200            | -8_200
  grimbergen        | "Grimbergen Abbey"                 | -7_400           | -10_600
  vilvoorde         | "Vilvoorde viaduct"                | -4_400           | -12_700
  zaventem          | "The runways of Zaventem"          | 400              | -14_300

  // Brabant and the Dender valley, where flocks begin to split
  aalst             | "Aalst belfry"                     | -30_800          | -10_100
  asse              | "The hop fields of Asse"           | -19_500          | -13_200
  atomium           | "The Atomium"                      | -9_600           | -14_900
  leuven            | "Leuven town hall"                 | 15_600           | -16_700
  brussels          | "The Palace of Justice, Brussels"  | -8_800           | -21_400
  ninove            | "Ninove abbey church"              | -31_800          | -21_600
  tervuren          | "The ponds of Tervuren"            | 2_800            | -22_100
  gaasbeek          | "Gaasbeek Castle"                  | -19_700          | -25_800
  geraardsbergen    | "The Wall of Geraardsbergen"       | -41_300          | -28_600
  beersel           | "Beersel Castle"                   | -12_500          | -29_200
  halle             | "Halle basilica"                   | -16_900          | -32_500
  la_hulpe          | "La Hulpe Castle"                  | -1_300           | -32_700
  wavre             | "The radio masts of Wavre"         | 7_900            | -32_100
  enghien           | "The park of Enghien"              | -30_800          | -37_500
  waterloo          | "The Lion's Mound, Waterloo"       | -5_100           | -39_000
  quenast           | "Quenast quarry"                   | -22_700          | -40_500
  nivelles          | "Nivelles collegiate church"       | -10_900          | -48_000
  villers           | "The ruins of Villers Abbey"       | 3_700            | -48_800

  // Hainaut
  ath               | "The Burbant Tower, Ath"           | -49_300          | -44_400
  ronquieres        | "The inclined plane of Ronquières" | -18_100          | -48_800
  cambron           | "Cambron Abbey"                    | -41_700          | -49_400
  soignies          | "Soignies collegiate church"       | -28_700          | -50_000
  strepy            | "The boat lift of Strépy-Thieu"    | -25_900          | -61_200
  mons              | "Mons belfry"                      | -37_200          | -63_900
  hornu             | "The slag heaps of Hornu"          | -44_900          | -66_100
  binche            | "The ramparts of Binche"           | -22_100          | -68_800
  charleroi         | "The furnaces of Charleroi"        | -2_400           | -68_800
  quievrain         | "Quiévrain station"                | -56_000          | -69_200
  thuin             | "Thuin belfry"                     | -13_500          | -76_600
  beaumont          | "The Salamander Tower, Beaumont"   | -17_000          | -88_100
  momignies         | "Momignies glassworks"             | -22_100          | -111_100

  // France
  valenciennes      | "The Scheldt at Valenciennes"      | -67_300          | -74_600
  bavay             | "The Roman forum of Bavay"         | -48_200          | -81_300
  maubeuge          | "The Sambre at Maubeuge"           | -35_600          | -83_500
  le_quesnoy        | "The moats of Le Quesnoy"          | -59_300          | -86_800
  landrecies        | "Landrecies lock"                  | -55_700          | -100_500
  avesnes           | "Avesnes collegiate church"        | -38_700          | -100_700
  le_cateau         | "Le Cateau belfry"                 | -66_000          | -102_900
  bohain            | "Bohain town hall"                 | -72_600          | -115_900
  guise             | "The keep of Guise"                | -60_200          | -125_500
  saint_quentin     | "Saint-Quentin basilica"           | -84_200          | -131_300
  chauny            | "The Oise at Chauny"               | -89_400          | -157_200
  noyon             | "Noyon Cathedral"                  | -105_100         | -160_900
  coucy             | "The ruins of Coucy"               | -82_400          | -167_800
  soissons          | "Soissons Cathedral"               | -82_100          | -183_300
  villers_cotterets | "The castle of Villers-Cotterêts"  | -99_000          | -197_300
  meaux             | "Meaux Cathedral"                  | -114_500         | -230_100
  melun             | "The Seine at Melun"               | -130_600         | -276_800
}

pub Landmark is Json

pub fn Landmark.position(self) -> Point { Point { east: @east, north: @north } }

pub fn Landmark.is_in_sight_of(self, point: Point) -> Bool {
  claim result
    == ((@east - point.east) * (@east - point.east)
        + (@north - point.north) * (@north - point.north)
      <= 4_000 * 4_000)

  @position().is_within(sight, point)
}

expect Landmark.mechelen.is_in_sight_of(Point { east: 0, north: 4000 })
expect not Landmark.mechelen.is_in_sight_of(Point { east: 1, north: 4000 })
