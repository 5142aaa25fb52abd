// The notation of each method that several tests ring. It's here and not in src/examples.tests,
// because a script can't import a file of tests.
//
// Doubles is rung on 5 bells, Minor on 6, Major on 8, Royal on 10 and Maximus on 12.

pub const grandsire_doubles = "3,1.5.1.5.1"
pub const plain_bob_doubles = "5.1.5.1.5,125"
pub const cambridge_minor = "x3x4x2x3x4x5,2"
pub const plain_bob_minor = "x16x16x16,12"
pub const bristol_major = "x58x14.58x58.36.14x14.58x14x18,18"
pub const cambridge_major = "x38x14x1258x36x14x58x16x78,12"
pub const plain_bob_major = "x18x18x18x18,12"
pub const yorkshire_major = "x38x14x58x16x12x38x14x78,12"
pub const plain_bob_royal = "x10x10x10x10x10,12"
pub const cambridge_maximus = "x3Tx14x125Tx36x147Tx58x169Tx70x18x9Tx10xET,12"
pub const kent_maximus = "34x34.1Tx12x1Tx12x1Tx12x1Tx12x1Tx12x1T,1T"
pub const plain_bob_maximus = "x1Tx1Tx1Tx1Tx1Tx1T,12"
pub const plain_bob_sixteen = "x1Dx1Dx1Dx1Dx1Dx1Dx1Dx1D,12"

// A lead of the greatest length, so a game has room for just 315 of them. It's plain hunt on 16
// bells four times over, each with a different last change. If those were alike, random calls would
// soon get stuck in a course already rung.
pub const longest_lead: Text =
  ["14", "18", "1T", "12"].map(last => "{"x1D".repeat(15)}x{last}").join("")
