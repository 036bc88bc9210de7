// A call broker for objects that must stay on their home threads.

pub module

import ./src/layout as layouts

pub type Layout = layouts.Layout
pub type Thread = layouts.Thread
pub type Object = layouts.Object
pub type Policy = layouts.Policy

// Returns a layout with no threads or objects yet.
pub fn new_layout() -> Layout uses tasks { layouts.new_layout() }
