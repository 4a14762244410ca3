// The text of the layouts that several tests use.

const company: [u8] = embed "../examples/company.layouts"

pub fn company_layouts() -> Text { company.utf8_lossy() }

pub const plain =
  "layout Plain\ntitle t 40 30 880 70 lines 1 width 9\nbody b 40 120 880 360 lines 2 width 9\n"

pub const title_slot = "title heading 40 30 880 70 lines 2 width 45\n"

pub const small_print = "footer small-print 40 505 600 20 lines 1 width 90\n"

pub const title_and_text =
  "layout Title and text\n{title_slot}body text 40 120 880 360 lines 8 width 70\n"

pub const cover = "layout Cover\ntitle heading 80 170 800 110 lines 2 width 30\n"
  + "body subtitle 80 300 800 80 lines 2 width 55\n"

pub fn two_columns(lines: Int) -> Text {
  "layout Two columns\n{title_slot}"
    + "body left 40 120 425 360 lines {lines} width 34\n"
    + "body right 495 120 425 360 lines {lines} width 34\n"
}

pub const comparison = "layout Comparison\n{title_slot}"
  + "body left-heading 40 120 425 40 lines 1 width 28\n"
  + "body left 40 170 425 310 lines 7 width 34\n"
  + "body right-heading 495 120 425 40 lines 1 width 28\n"
  + "body right 495 170 425 310 lines 7 width 34\n"

pub const text_and_picture = "layout Text and picture\n{title_slot}"
  + "body text 40 120 425 360 lines 8 width 34\n"
  + "picture picture 495 120 425 310\ncaption caption 495 440 425 40 lines 2 width 55\n{small_print}"

pub fn one_picture(caption_lines: Int) -> Text {
  "layout Picture\n{title_slot}picture picture 40 120 880 320\n"
    + "caption caption 40 450 880 40 lines {caption_lines} width 110\n"
}

pub const uncaptioned_picture = "layout Picture\n{title_slot}picture picture 40 120 880 320\n"

pub const two_pictures = "layout Two pictures\n{title_slot}"
  + "picture left 40 120 425 310\ncaption left-caption 40 440 425 40 lines 2 width 55\n"
  + "picture right 495 120 425 310\ncaption right-caption 495 440 425 40 lines 2 width 55\n"

pub const piled_pictures = "layout Both\n{title_slot}body text 40 120 420 360 lines 8 width 34\n"
  + "picture upper 500 120 300 200\npicture lower 600 250 300 200\n"
