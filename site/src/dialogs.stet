// Which dialog is open. The days stand still behind any of them.
import ./rules/portrait { Portrait }

pub type Dialog = knitting | portrait(Portrait)

pub var current: Dialog? = none

pub fn open(dialog: Dialog) { @current = dialog }
pub fn close() { @current = none }
