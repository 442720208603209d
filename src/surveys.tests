// Field files that the tests share.

// A road cut with no conflict.
pub const outcrop = """
  I1: conglomerate encloses granite
  S1: shale overlies conglomerate
  C1: "basalt dike" cuts shale
  C2: vein cuts conglomerate

  """

// The same with two mistakes. C3 makes a conflict of four, and I2 a conflict of two.
pub const muddle = outcrop + "C3: granite cuts \"basalt dike\"\nI2: conglomerate encloses vein\n"

// A quarry and a cliff, with an ash in each.
pub const north = """
  # North quarry
  N1: "north ash" overlies sandstone
  N2: shale overlies "north ash"

  """

pub const south = """
  # South cliff
  S1: "south ash" overlies limestone
  S2: coal overlies "south ash"

  """

pub const ash_tie = "T1: \"north ash\" correlates \"south ash\"\n"
pub const sections = north + south + ash_tie

// Bed 3 of borehole 7 is 7-3. Each borehole is tied to the one before at bed 1, and again every
// `gap` beds. The scripts get the same survey from test/survey.awk.
pub fn tied_boreholes(holes: Int, beds: Int, gap: Int = 1) -> Text {
  var text = ""
  for hole in 1..=holes {
    for bed in 1..=beds {
      name = "{hole}-{bed}"
      if bed > 1 { text.add("S{name}: {name} overlies {hole}-{bed - 1}\n") }
      if hole > 1 and (bed - 1) % gap == 0 {
        text.add("T{name}: {name} correlates {hole - 1}-{bed}\n")
      }
    }
  }

  text
}

// Features for generated files. There are few, so that lines often name the same one.
pub type Rock = chalk | flint | shale | tuff
