// The text of the layouts that several tests use.

const company: [u8] = embed "../examples/company.layouts"

pub fn company_layouts() -> Text { company.utf8_lossy() }

pub const plain =
  "layout Plain\ntitle t 40 30 880 70 lines 1 width 9\nbody b 40 120 880 360 lines 2 width 9\n"
