// Which dialog is open. The days stand still behind any of them.

pub type Dialog = knitting

pub var current: Dialog? = none

pub fn open(dialog: Dialog) { @current = dialog }
pub fn close() { @current = none }
