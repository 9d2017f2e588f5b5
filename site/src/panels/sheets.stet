// Which dialog is open, if any.
import ../aiming
import ./gallery { Gallery }

pub type Sheet = | gallery

var current: Sheet? = none

pub fn open(sheet: Sheet) {
  aiming.cancel()
  @current = sheet
}

pub view OpenSheet() {
  if @current == :gallery { <Gallery on.close={@current = none}/> }
}
