// Which dialog is open, if any.
import ../aiming
import ./gallery { Gallery }
import ./help { Help }

pub type Sheet = gallery | help

var current: Sheet? = none

pub fn open(sheet: Sheet) {
  aiming.drop_aim()
  @current = sheet
}

pub fn close() { @current = none }

pub view OpenSheet() {
  if @current == :gallery { <Gallery on.close={close()}/> }
  if @current == :help { <Help on.close={close()}/> }
}
