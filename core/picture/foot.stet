// The foot of a picture, which has the label.

import ../label { notice }
import ./sheet { Sheet }

// It isn't drawn as an item that can be left out, since every picture must carry the label.
pub fn draw(edit page: Sheet) {
  page.y += 6.0
  page.part("label", draw_label, " font-weight=\"bold\"")
}

// In pixels, with the blank edge below it.
pub const height = sheet.height_of(draw) + sheet.edge

// It has a line for each language.
fn draw_label(edit page: Sheet) {
  (english, french) = notice.cut_text("/ ")
  page.write("{english}/ ")
  page.write(french else panic("the label is in two languages"))
}
