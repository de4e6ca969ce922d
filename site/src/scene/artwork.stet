// A drawing of each object. Each lies along the x axis, centered, with 50 units for each part.
import ../rules/catalog { Kind }

// Each holds a color and an SVG path, and the lines have a width between those.
pub type Mark = shape(Text, Text) | thread(Text, F64, Text) | stitches(Text, F64, Text)

// The first mark is the object's outline, which is all that shows through the ice.
pub fn marks(kind: Kind) -> List<Mark> {
  match kind {
    :left_sandal => sandal(
      "M-45 0 Q-45 -14 -28 -13 Q-8 -12 12 -19 Q44 -22 46 4 Q44 20 20 18 Q0 8 -14 12 Q-45 18 -45 0Z"
    )
    :right_sandal => sandal(
      "M-45 0 Q-45 14 -28 13 Q-8 12 12 19 Q44 22 46 -4 Q44 -20 20 -18 Q0 -8 -14 -12 Q-45 -18 -45 0Z"
    )
    :red_mitten => mitten("M-12 -12 Q-2 -32 14 -26 Q20 -21 8 -13Z")
    :darned_mitten => mitten("M8 13 Q20 21 14 26 Q-2 32 -12 12Z") + darn
    :staff => staff
    :toy_horse => toy_horse
    :runner => runner
    :crossbar => crossbar
    :rope => rope
    :bow => bow
    :arrow => arrow
    :quiver => quiver
    :ladle => ladle
    :knife => knife
    :band => band
  }
}

fn sandal(sole: Str) -> List<Mark> {
  straps =
    "M2 -14 L20 16 M2 14 L20 -16 M20 -16 L36 12 M20 16 L36 -12 M-26 -12 Q-16 0 -26 12 M-21 0 H10"
  [
    :shape("#7d4e2c", sole),
    :thread("#4a2b17", 3.0, sole),
    :stitches("#d8ae76", 1.2, sole),
    :thread("#3d2312", 5.0, straps),
    :thread("#c99659", 3.0, straps),
  ]
}

fn mitten(thumb: Str) -> List<Mark> {
  [
    :shape(
      "#b5402f",
      "M-44 -14 L-22 -12 Q10 -19 30 -15 Q45 -11 45 0 Q45 12 30 15 Q10 19 -22 12 L-44 14Z {thumb}",
    ),
    :stitches("#862a20", 2.2, "M-20 -7 Q10 -12 36 -8 M-20 0 H41 M-20 7 Q10 12 36 8"),
    :shape("#dcc79c", "M-45 -15 L-25 -13 V13 L-45 15Z"),
    :thread("#5b3a29", 1.8, "M-38 -12 L-32 -8 -38 -4 -32 0 -38 4 -32 8 -38 12"),
  ]
}

const darn: List<Mark> = [
  :shape("#46608a", "M14 -9 L30 -10 31 5 15 6Z"),
  :thread("#b4c4dc", 0.9, "M18 -11 V8 M23 -12 V7 M27 -12 V7 M12 -5 H33 M12 1 H33"),
]

const staff: List<Mark> = [
  :shape(
    "#8a6238",
    "M-96 -3 Q-94 -12 -82 -8 L-72 -5 Q-20 -9 20 -4 T84 -4 L97 0 84 4 Q50 8 18 5 T-72 5 L-82 8 Q-96 10 -96 -3Z",
  ),
  :thread("#bd9560", 2.0, "M-88 -4 Q-20 -6 20 -1 T82 -1"),
  :thread(
    "#3f2814",
    1.3,
    "M-60 -4 V4 M-60 -3 L-55 0 M-49 -5 V3 L-44 -4 M-38 -5 V3 M-32 -5 V3 M-35 -3 L-29 1",
  ),
]

const toy_horse: List<Mark> = [
  :shape(
    "#c2934f",
    "M-30 -7 Q-8 -3 8 -9 L20 -23 23 -28 27 -22 44 -11 40 -5 27 -9 20 6 23 23 14 23 8 10 -16 10 -22 23 -31 23 -30 2 -42 12 -44 7Z",
  ),
  :stitches("#5c3a1a", 5.0, "M7 -8 L21 -22"),
  :shape("#a8412d", "M-16 -5 L2 -6 1 5 -15 5Z"),
  :thread("#33200f", 2.6, "M30 -16 h0.1"),
]

const runner: List<Mark> = [
  :shape(
    "#7a5433",
    "M-97 3 L-62 2 -58 -7 -44 -7 -40 2 12 2 16 -7 30 -7 34 2 Q74 2 88 -22 L97 -18 Q84 16 36 16 H-95Z",
  ),
  :thread("#aa7f4e", 1.6, "M-92 7 H38 Q76 6 90 -16 M-70 11 H10"),
  :thread("#43290f", 2.4, "M-94 15 H36 Q83 15 96 -17"),
  :thread("#2b190a", 5.0, "M-51 -2 h0.1 M23 -2 h0.1 M86 -9 h0.1"),
]

const crossbar: List<Mark> = [
  :shape("#94693d", "M-72 -2 H-58 V-8 Q0 -18 58 -8 V-2 H72 V8 H58 V13 Q0 3 -58 13 V8 H-72Z"),
  :thread("#523417", 1.4, "M-30 0 L-20 -8 -10 0 0 -9 10 0 20 -8 30 0"),
  :thread("#dfc38e", 2.4, "M-52 -9 L-48 11 M-46 -10 L-42 10 M52 -9 L48 11 M46 -10 L42 10"),
]

const coil = "M-45 12 Q-24 20 2 16 C34 12 30 -19 0 -18 C-32 -17 -32 11 -2 9 C20 7 18 -10 0 -9 C-18 -8 -8 4 20 0 Q36 -2 45 -12"

const rope: List<Mark> = [
  :thread("#4f341b", 8.0, coil),
  :thread("#c09a62", 5.5, coil),
  :stitches("#7e5a30", 5.5, coil),
]

const bow: List<Mark> = [
  :shape("#8f5a2b", "M-97 12 Q-50 -18 0 -18 T97 12 L95 16 Q48 -8 0 -8 T-95 16Z"),
  :thread("#c58e52", 1.6, "M-84 6 Q-46 -15 0 -15 T84 6"),
  :thread("#a8946c", 1.4, "M-93 13 Q0 18 93 13"),
  :stitches("#38220f", 11.0, "M-13 -13 H14"),
]

const arrow: List<Mark> = [
  :shape("#a87a43", "M-72 -2.5 H50 L54 -8 74 0 54 8 50 2.5 H-72Z"),
  :shape("#77706a", "M-70 -12 H-50 L-34 -2 H-64Z M-70 12 H-50 L-34 2 H-64Z"),
  :thread("#ddd5c6", 1.0, "M-63 -11 L-57 -3 M-55 -11 L-49 -3 M-63 11 L-57 3 M-55 11 L-49 3"),
  :shape("#59636e", "M47 0 L54 -8 74 0 54 8Z"),
  :stitches("#33200f", 6.0, "M37 0 H49 M-33 0 H-26"),
]

const quiver: List<Mark> = [
  :shape("#82502c", "M-62 -11 L68 -17 Q74 0 68 17 L-62 11 Q-80 0 -62 -11Z"),
  :shape("#2c190c", "M67 -15 Q73 0 67 15 Q60 0 67 -15Z"),
  :thread("#cfa266", 5.0, "M44 -14 V14 M-38 -10 V10"),
  :thread("#5d371b", 3.0, "M44 -15 Q0 -32 -38 -11"),
  :stitches("#e2c48f", 1.6, "M-64 5 L60 10"),
  :thread("#e2c48f", 1.3, "M-22 -2 L-12 -8 -2 -2 8 -8 18 -2 28 -8"),
]

const ladle: List<Mark> = [
  :shape("#bb8b4d", "M-46 -6 L6 -4 C12 -24 46 -22 46 0 C46 22 12 24 6 4 L-36 4 -40 12 -46 10Z"),
  :shape("#7a5226", "M13 0 C14 -17 41 -17 41 0 C41 17 14 17 13 0Z"),
  :thread("#a3743c", 2.0, "M22 7 Q34 10 36 -2"),
  :stitches("#5c3a1a", 3.0, "M-34 -1 H-6"),
]

const knife: List<Mark> = [
  :shape("#66717c", "M-46 -7 L-6 -7 26 -8 47 -3 Q26 10 -6 7 L-46 8Z"),
  :shape("#b78f58", "M-47 -8 Q-26 -11 -6 -8 V8 Q-26 11 -47 9Z"),
  :thread("#c9d2d9", 1.5, "M-2 5 Q26 7 43 -2"),
  :thread("#4d3016", 2.0, "M-9 -7 V7 M-42 -7 V8"),
  :thread("#9a5526", 4.0, "M6 -4 h5 M21 -3 h1"),
]

const weave = "M-62 2 Q-40 -16 -18 -2 T24 2 T62 -2"

const band: List<Mark> = [
  :thread("#30497a", 15.0, weave),
  :thread("#b5402f", 9.0, weave),
  :stitches("#ecd391", 5.0, weave),
  :thread(
    "#b5402f",
    1.6,
    "M-65 2 l-8 2 M-64 6 l-7 6 M-61 8 l-3 8 M66 -3 l8 2 M65 2 l7 6 M62 4 l3 8",
  ),
]
