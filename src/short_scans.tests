// Short scans, as text. Each log is 300 mm thick, and has rings at 0, 50 and 100.
import ./scan { Scan }

// Rough bark.
pub const sugi_4 = log_text("sugi 4", [
  "150 16,141 41,136 66,118 91,98 111,91 123,71 130,37 152,14 144,-8 154,-29 149,"
    + "-65 136,-92 126,-115 101,-118 93,-136 70,-147 36,-151 20,-152 -7,-148 -32,"
    + "-133 -66,-122 -87,-100 -107,-78 -126,-72 -126,-40 -143,-16 -147,7 -148,43 -151,"
    + "57 -137,88 -125,100 -116,125 -79,133 -56,151 -33,153 -18,",
  "147 23,145 40,133 60,124 89,110 94,80 131,67 127,29 142,19 150,-13 147,-29 144,"
    + "-63 138,-77 128,-109 112,-120 81,-141 73,-150 32,-148 9,-149 -4,-143 -30,"
    + "-139 -60,-118 -89,-107 -103,-97 -117,-60 -136,-49 -142,-8 -151,4 -161,40 -147,"
    + "58 -143,85 -123,97 -113,128 -78,144 -66,139 -47,145 -22,",
  "147 19,148 37,137 58,119 90,106 100,93 119,71 134,44 140,25 145,-2 155,-40 145,"
    + "-62 142,-91 121,-103 104,-117 92,-141 56,-142 51,-151 9,-151 -3,-139 -30,"
    + "-134 -60,-118 -90,-111 -98,-77 -125,-52 -135,-48 -145,-7 -151,21 -145,35 -144,"
    + "56 -137,84 -126,94 -112,121 -77,130 -70,140 -42,150 -6,",
])

pub const sugi_5 = log_text("sugi 5", [
  "150 23,143 40,144 70,127 77,103 107,85 122,63 134,39 144,18 146,-10 147,-46 145,"
    + "-69 129,-92 117,-99 108,-128 79,-135 61,-140 51,-148 24,-148 -16,-148 -30,"
    + "-136 -63,-116 -86,-113 -99,-96 -118,-70 -136,-50 -148,-4 -151,20 -148,30 -147,"
    + "66 -132,77 -132,100 -115,127 -81,141 -60,147 -48,148 -26,",
  "153 15,145 36,141 63,130 82,100 104,77 124,76 134,32 151,25 143,-1 148,-28 151,"
    + "-51 137,-78 133,-103 108,-123 86,-131 61,-143 44,-149 11,-152 -5,-149 -35,"
    + "-131 -66,-129 -76,-102 -109,-86 -122,-59 -138,-39 -141,-15 -139,8 -146,50 -145,"
    + "63 -134,93 -115,106 -106,126 -88,131 -74,153 -38,148 -24,",
  "151 18,151 31,134 65,117 85,111 103,78 128,56 139,52 146,5 149,-20 153,-43 143,"
    + "-61 137,-76 129,-101 111,-122 84,-134 74,-141 46,-149 18,-149 -17,-142 -42,"
    + "-135 -70,-121 -87,-104 -115,-95 -115,-70 -134,-37 -148,-15 -152,5 -148,26 -147,"
    + "64 -137,92 -118,105 -110,128 -80,145 -56,140 -46,150 -20,",
])

// A relief kerf, 90 mm deep.
pub const sewari_9 = log_text("背割り 9", [
  sewari_bark
    + "-2.7 60,2.4 60,-2.8 75,2.5 75,-3.5 90,3.3 90,-4 105,4.1 105,-4.7 120,4.4 120,"
    + "-5.1 135,6.1 135,-6.1 150,5.9 150,",
  sewari_bark
    + "-2.4 60,1.9 60,-3 75,3 75,-4 90,2.9 90,-4 105,4.1 105,-4.9 120,4.6 120,-5.6 135,"
    + "5.4 135,-6.2 150,6 150,",
  sewari_bark
    + "-2.7 60,2.5 60,-3.1 75,3.6 75,-3.2 90,3.4 90,-4.1 105,3.8 105,-4.8 120,4.6 120,"
    + "-5.4 135,5.7 135,-6.4 150,6 150,",
])

const sewari_bark = "148.7 19.6,138.6 57.4,119 91.3,91.3 119,57.4 138.6,19.6 148.7,-19.6 148.7,"
  + "-57.4 138.6,-91.3 119,-119 91.3,-138.6 57.4,-148.7 19.6,-148.7 -19.6,-138.6 -57.4,"
  + "-119 -91.3,-91.3 -119,-57.4 -138.6,-19.6 -148.7,19.6 -148.7,57.4 -138.6,91.3 -119,"
  + "119 -91.3,138.6 -57.4,148.7 -19.6,"

// Its middle ring has one point at each of these places on the x axis, where the others have 150
// and -150.
pub fn matsu_2(right: Int, left: Int) -> Text {
  rings = [matsu_ring(150, -150), matsu_ring(right, left), matsu_ring(150, -150)]
  log_text("matsu 2", rings).replace("ring 0\n", "station 50 knot\nring 0\n")
}

fn matsu_ring(right: Int, left: Int) -> Text {
  "{right} 0,145 39,130 75,106 106,75 130,39 145,0 150,-39 145,-75 130,-106 106,-130 75,-145 39,"
    + "{left} 0,-145 -39,-130 -75,-106 -106,-75 -130,-39 -145,0 -150,39 -145,75 -130,"
    + "106 -106,130 -75,145 -39,"
}

fn log_text(label: Str, rings: [Text]) -> Text {
  var text = "log {label}\nlength 100\n"
  for i, points in rings { text.add("ring {50 * i}\n{points.replace(",", "\n")}") }
  text
}

pub fn parsed(text: Str) -> Scan {
  var reader = scan.Reader.new()
  for line in text.lines() { _ = reader.add_line(line) }
  reader.finish() else panic("it has a log")
}
