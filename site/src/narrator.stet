// The remark that's under the tank. The words for it are in remarks.stet.
import ./remarks

pub var remark: Text = remarks.welcome

pub fn say(remark: Str) { @remark = remark }
