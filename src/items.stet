// The things in a workshop, and the features that they can be sorted by.

pub const feature_count = 5

// Every feature has this many values, so any of them can fill a row of cabinets or of drawers.
pub const value_count = 5

// One of a feature's values, as a position in its `labels`.
pub type Value = Int where 0 <= it < value_count

// A graded feature's values have a natural order, which is that of its labels.
pub table Feature | title: Str | is_graded: Bool | labels: [Str; value_count] {
  material        | "Material" | false           | ["bone", "brass", "leather", "steel", "wood"]
  purpose         | "Use"      | false           | ["fastening", "holding", "marking", "measuring", "shaping"]
  length          | "Length"   | true            | ["2 in", "4 in", "6 in", "9 in", "12 in"]
  wear            | "Wear"     | true            | ["new", "good", "worn", "battered", "broken"]
  source          | "Source"   | false           | ["bought", "found", "gift", "homemade", "inherited"]
}

// The letter tells the player that these two run up or down, and no others.
claim every feature: Feature { feature.is_graded == (feature is :length | :wear) }

pub fn Feature.label(self, value: Value) -> Str { @labels[value] }

pub const kind_count = 3

// Tells apart things of the same material and use, such as a brass screw and a brass hinge.
pub type Kind = Int where 0 <= it < kind_count

// By material, then use, then kind.
const names: [[[Str; kind_count]; value_count]; value_count] = [
  [
    ["peg", "toggle", "pin"],
    ["tweezers", "needle case", "clip"],
    ["stylus", "stamp", "dip pen"],
    ["slide rule", "protractor", "scale"],
    ["burnisher", "folder", "creaser"],
  ],
  [
    ["screw", "hinge", "latch"],
    ["hand vise", "oil can", "spring clip"],
    ["scriber", "trammel", "chalk reel"],
    ["caliper", "plumb bob", "depth gauge"],
    ["thumb plane", "spokeshave", "hammer"],
  ],
  [
    ["strap", "lace", "binding"],
    ["tool roll", "nail pouch", "sheath"],
    ["stencil", "pounce bag", "ink dauber"],
    ["tape", "girth strap", "knotted line"],
    ["strop", "sanding pad", "buff"],
  ],
  [
    ["nail", "bolt", "bracket"],
    ["clamp", "pliers", "holdfast"],
    ["awl", "punch", "scratch pin"],
    ["rule", "dividers", "feeler gauge"],
    ["chisel", "rasp", "saw"],
  ],
  [
    ["dowel", "wedge", "spline"],
    ["bench hook", "handscrew", "bench dog"],
    ["pencil", "template", "panel gauge"],
    ["try square", "level", "folding rule"],
    ["mallet", "block plane", "bending form"],
  ],
]

pub data Item { values: [Value; feature_count], kind: Kind }

pub fn Item.value(self, feature: Feature) -> Value { @values[Int(feature)] }

pub fn Item.label(self, feature: Feature) -> Str { feature.label(@value(feature)) }

pub fn Item.name(self) -> Str { names[@value(:material)][@value(:purpose)][@kind] }
