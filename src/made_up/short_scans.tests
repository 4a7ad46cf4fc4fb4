// Short scans, as text. Each log is 300 mm thick, and has rings at 0, 50 and 100.

// Rough bark.
pub const sugi_4 = log_text("sugi 4", [
  "150 16,141 41,136 66,118 91,98 111,91 123,71 130,37 152,14 144,-8 154,-29 149,"
    + "-65 136,-92 126,-115 101,-118 93,-136 70,-147 36,-151 20,-152 -7,-148 -32,"
    + "-133 -66,-122 -87,-100 -107,-78 -126,-72 -126,-40 -143,-16 -147,7 -148,43 -151,"
    + "57 -137,88 -125,100 -116,125 -79,133 -56,151 -33,153 -18,",
  "147 23,145 40,133 60,124 89,110 94,80 131,67 127,29 142,19 150,-13 147,-29 144,"
    + "-63 138,-77 128,-109 112,-120 81,-141 73,-150 32,-148 9,-149 -4,-143 -30,"
    + "-139 -60,-118 -89,-107 -103,-97 -117,-60 -136,-49 -142,-8 -151,4 -161,40 -147,"
    + "58 -143,85 -123,97 -113,128 -78,144 -66,139 -47,145 -22,",
  "147 19,148 37,137 58,119 90,106 100,93 119,71 134,44 140,25 145,-2 155,-40 145,"
    + "-62 142,-91 121,-103 104,-117 92,-141 56,-142 51,-151 9,-151 -3,-139 -30,"
    + "-134 -60,-118 -90,-111 -98,-77 -125,-52 -135,-48 -145,-7 -151,21 -145,35 -144,"
    + "56 -137,84 -126,94 -112,121 -77,130 -70,140 -42,150 -6,",
])

pub const sugi_5 = log_text("sugi 5", [
  "150 23,143 40,144 70,127 77,103 107,85 122,63 134,39 144,18 146,-10 147,-46 145,"
    + "-69 129,-92 117,-99 108,-128 79,-135 61,-140 51,-148 24,-148 -16,-148 -30,"
    + "-136 -63,-116 -86,-113 -99,-96 -118,-70 -136,-50 -148,-4 -151,20 -148,30 -147,"
    + "66 -132,77 -132,100 -115,127 -81,141 -60,147 -48,148 -26,",
  "153 15,145 36,141 63,130 82,100 104,77 124,76 134,32 151,25 143,-1 148,-28 151,"
    + "-51 137,-78 133,-103 108,-123 86,-131 61,-143 44,-149 11,-152 -5,-149 -35,"
    + "-131 -66,-129 -76,-102 -109,-86 -122,-59 -138,-39 -141,-15 -139,8 -146,50 -145,"
    + "63 -134,93 -115,106 -106,126 -88,131 -74,153 -38,148 -24,",
  "151 18,151 31,134 65,117 85,111 103,78 128,56 139,52 146,5 149,-20 153,-43 143,"
    + "-61 137,-76 129,-101 111,-122 84,-134 74,-141 46,-149 18,-149 -17,-142 -42,"
    + "-135 -70,-121 -87,-104 -115,-95 -115,-70 -134,-37 -148,-15 -152,5 -148,26 -147,"
    + "64 -137,92 -118,105 -110,128 -80,145 -56,140 -46,150 -20,",
])

// A relief kerf, 90 mm deep.
pub const sewari_9 = log_text("背割り 9", [
  sewari_bark
    + "-2.7 60,2.4 60,-2.8 75,2.5 75,-3.5 90,3.3 90,-4 105,4.1 105,-4.7 120,4.4 120,"
    + "-5.1 135,6.1 135,-6.1 150,5.9 150,",
  sewari_bark
    + "-2.4 60,1.9 60,-3 75,3 75,-4 90,2.9 90,-4 105,4.1 105,-4.9 120,4.6 120,-5.6 135,"
    + "5.4 135,-6.2 150,6 150,",
  sewari_bark
    + "-2.7 60,2.5 60,-3.1 75,3.6 75,-3.2 90,3.4 90,-4.1 105,3.8 105,-4.8 120,4.6 120,"
    + "-5.4 135,5.7 135,-6.4 150,6 150,",
])

const sewari_bark = "148.7 19.6,138.6 57.4,119 91.3,91.3 119,57.4 138.6,19.6 148.7,-19.6 148.7,"
  + "-57.4 138.6,-91.3 119,-119 91.3,-138.6 57.4,-148.7 19.6,-148.7 -19.6,-138.6 -57.4,"
  + "-119 -91.3,-91.3 -119,-57.4 -138.6,-19.6 -148.7,19.6 -148.7,57.4 -138.6,91.3 -119,"
  + "119 -91.3,138.6 -57.4,148.7 -19.6,"

// Its middle ring has one point at each of these places on the x axis, where the others have 150
// and -150.
pub fn matsu_2(right: Int, left: Int) -> Text {
  rings = [matsu_ring(150, -150), matsu_ring(right, left), matsu_ring(150, -150)]
  log_text("matsu 2", rings).replace("ring 0\n", "station 50 knot\nring 0\n")
}

fn matsu_ring(right: Int, left: Int) -> Text {
  "{right} 0,145 39,130 75,106 106,75 130,39 145,0 150,-39 145,-75 130,-106 106,-130 75,-145 39,"
    + "{left} 0,-145 -39,-130 -75,-106 -106,-75 -130,-39 -145,0 -150,39 -145,75 -130,"
    + "106 -106,130 -75,145 -39,"
}

fn log_text(label: Str, rings: [Text]) -> Text {
  var text = "log {label}\nlength 100\n"
  for i, points in rings { text.add("ring {50 * i}\n{points.replace(",", "\n")}") }
  text
}

// Round logs with a cut that has a point every 3 mm on each wall. 背割り 3 and matsu 5 have a kerf
// that's 90 mm deep, and hinoki 8 has a crack of 60 mm.
pub const sewari_3 = log_text("背割り 3", sewari_3_walls.map(walls => round_bark(2.5) + walls))
pub const hinoki_8 = log_text("hinoki 8", hinoki_8_walls.map(walls => round_bark(2.5) + walls))

// Its middle ring may have a knot of 30 mm beside the kerf.
pub fn matsu_5(has_knot: Bool) -> Text {
  var rings = matsu_5_walls.map(walls => round_bark(2.5) + walls)
  if has_knot { rings[1] = rings[1].replace(",80.6 126.5,", ",96.7 151.8,") }
  log_text("matsu 5", rings)
}

// A second scan of such a log. It has one more ring, and leaves out the points at the cut.
pub fn bark_again(label: Str, left_out: Str) -> Text {
  points = round_bark(0.0).replace(left_out, "")
  log_text(label, [points, points, points])
    .replace("ring 50\n", "ring 25\n{points.replace(",", "\n")}ring 50\n")
}

// A point every 5 degrees.
fn round_bark(first_degrees: F64) -> Text {
  List
    .filled_by(72, i => {
      angle = (first_degrees + 5.0 * F64(i)).to_radians()
      "{tenths(150.0 * angle.cos())} {tenths(150.0 * angle.sin())},"
    })
    .join("")
}

fn tenths(value: F64) -> F64 { (10.0 * value).round() / 10.0 + 0.0 }

const sewari_3_walls: List<Text> = [
  "-5.6 147,5.6 147,-5.5 144,5.6 144,-5.4 141,5.6 141,-5.3 138,5.2 138,-5.6 135,5.6 135,"
    + "-5.2 132,5.3 132,-5.4 129,5 129,-5.1 126,4.8 126,-4.6 123,5.1 123,-4.5 120,4.9 120,"
    + "-4.8 117,4.4 117,-4.4 114,4.3 114,-4.4 111,4.4 111,-4.3 108,4.1 108,-4.5 105,4.2 105,"
    + "-4.4 102,4.1 102,-4.2 99,3.8 99,-4 96,3.9 96,-3.8 93,3.6 93,-3.8 90,3.6 90,-3.2 87,3.4 87,"
    + "-3.6 84,3.2 84,-3.4 81,3.3 81,-2.9 78,3.2 78,-3.2 75,2.9 75,-3 72,2.8 72,-2.8 69,3.1 69,"
    + "-2.6 66,2.7 66,-2.4 63,2.6 63,-2.2 60,2.3 60,",
  "-5.8 147,6.2 147,-6 144,5.8 144,-5.7 141,5.4 141,-5.8 138,5.7 138,-5.6 135,5.5 135,"
    + "-5.5 132,5.2 132,-5.4 129,5.2 129,-4.9 126,4.9 126,-4.9 123,5.2 123,-4.9 120,4.8 120,"
    + "-4.5 117,4.9 117,-4.8 114,4.7 114,-4.7 111,4.2 111,-4 108,4.1 108,-3.9 105,4.4 105,-4 102,"
    + "4.2 102,-3.9 99,3.8 99,-3.9 96,3.7 96,-3.5 93,3.9 93,-3.4 90,3.4 90,-3.4 87,3.3 87,-3.2 84,"
    + "3.5 84,-2.9 81,3.4 81,-3 78,3.3 78,-3.2 75,3.1 75,-3.2 72,2.8 72,-3 69,3 69,-2.9 66,2.9 66,"
    + "-2.3 63,2.5 63,-2.2 60,2.1 60,",
  "-6.1 147,5.6 147,-6 144,5.5 144,-5.4 141,5.4 141,-5.5 138,5.4 138,-5.6 135,5.4 135,"
    + "-5.5 132,5.6 132,-5.2 129,5.2 129,-5 126,5.1 126,-4.9 123,4.8 123,-5 120,5 120,-4.9 117,"
    + "4.6 117,-4.4 114,4.6 114,-4.2 111,4.6 111,-4.3 108,4.1 108,-4.1 105,4.2 105,-3.9 102,"
    + "4.1 102,-3.8 99,4.1 99,-3.9 96,4 96,-3.5 93,3.5 93,-3.3 90,3.8 90,-3.3 87,3.4 87,-3.5 84,"
    + "3.1 84,-3.3 81,3.5 81,-3.2 78,2.8 78,-3.1 75,2.7 75,-2.8 72,3 72,-2.5 69,2.5 69,-2.7 66,"
    + "2.4 66,-2.3 63,2.7 63,-2.4 60,2.7 60,",
]

const hinoki_8_walls: List<Text> = [
  "-138.1 -50.3,-135.2 -49.5,-132.5 -48.2,-129.7 -47.1,-126.7 -46.6,-123.9 -45.5,-121.2 -44.2,"
    + "-118.3 -43.4,-115.5 -42.2,-112.7 -41.3,-110.1 -39.6,-107.3 -38.6,-104.4 -37.6,-101.5 -37,"
    + "-98.6 -36.1,-96 -34.6,-93 -33.9,-90.3 -32.5,-87.3 -32,-84.5 -31,",
  "-138.3 -49.9,-135.2 -49.7,-132.4 -48.4,-129.8 -46.8,-126.9 -46,-124.2 -44.8,-121.1 -44.3,"
    + "-118.3 -43.5,-115.7 -41.8,-112.9 -40.7,-109.9 -40.1,-107 -39.3,-104.2 -38.2,-101.5 -36.9,"
    + "-98.8 -35.5,-95.8 -35,-93 -33.8,-90.1 -33.1,-87.4 -31.9,-84.5 -31,",
  "-138 -50.7,-135.3 -49.4,-132.4 -48.6,-129.8 -47,-127 -45.7,-123.9 -45.5,-121.4 -43.7,"
    + "-118.2 -43.6,-115.6 -42,-112.9 -40.6,-110 -39.8,-107 -39.2,-104.3 -37.9,-101.4 -37.1,"
    + "-98.8 -35.5,-95.7 -35.2,-93.1 -33.7,-90.1 -33.1,-87.5 -31.5,-84.5 -30.9,",
]

const matsu_5_walls: List<Text> = [
  "-5.7 147,6.1 147,-5.8 144,5.6 144,-5.9 141,5.7 141,-5.5 138,5.7 138,-5.5 135,5.6 135,"
    + "-5.4 132,5.5 132,-5 129,5.1 129,-5 126,5.1 126,-5.1 123,5 123,-4.6 120,4.7 120,-4.5 117,"
    + "4.8 117,-4.4 114,4.5 114,-4.7 111,4.6 111,-4.1 108,4.3 108,-4.4 105,4 105,-4 102,4 102,"
    + "-3.7 99,4 99,-4 96,3.9 96,-3.8 93,4 93,-3.4 90,3.6 90,-3.4 87,3.6 87,-3.2 84,3.6 84,"
    + "-3.5 81,3.2 81,-3.1 78,3 78,-2.9 75,2.8 75,-2.7 72,2.9 72,-3 69,2.9 69,-2.8 66,2.5 66,"
    + "-2.5 63,2.3 63,-2.6 60,2.6 60,",
  "-5.8 147,5.6 147,-5.6 144,5.5 144,-5.7 141,5.9 141,-5.4 138,5.4 138,-5.5 135,5.3 135,"
    + "-5.5 132,5.6 132,-5.4 129,5.1 129,-4.9 126,5 126,-4.6 123,4.8 123,-4.5 120,5 120,-4.6 117,"
    + "4.9 117,-4.6 114,4.8 114,-4.3 111,4.5 111,-4.3 108,4.4 108,-4.3 105,4 105,-3.9 102,3.9 102,"
    + "-4 99,4.1 99,-4 96,3.6 96,-3.9 93,3.8 93,-3.7 90,3.5 90,-3.5 87,3.7 87,-3.5 84,3.3 84,"
    + "-3 81,3.3 81,-3.3 78,3.1 78,-3 75,2.8 75,-3 72,2.8 72,-2.6 69,2.7 69,-2.5 66,2.9 66,"
    + "-2.3 63,2.4 63,-2.3 60,2.3 60,",
  "-5.9 147,5.9 147,-5.6 144,6 144,-5.8 141,5.3 141,-5.6 138,5.3 138,-5.7 135,5.6 135,"
    + "-5.5 132,5.4 132,-5.2 129,5.4 129,-4.8 126,4.8 126,-5.1 123,5.2 123,-4.7 120,4.8 120,"
    + "-4.5 117,4.9 117,-4.6 114,4.5 114,-4.7 111,4.4 111,-4.5 108,4.4 108,-4.1 105,4 105,-4 102,"
    + "3.8 102,-4.2 99,4 99,-3.9 96,4.1 96,-3.6 93,3.8 93,-3.8 90,3.8 90,-3.7 87,3.6 87,-3.1 84,"
    + "3.6 84,-3 81,3.2 81,-3 78,3.3 78,-3.2 75,3.3 75,-2.6 72,2.8 72,-2.6 69,2.7 69,-2.8 66,"
    + "2.8 66,-2.8 63,2.7 63,-2.1 60,2.3 60,",
]
