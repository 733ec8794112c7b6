// Each gait keeps its color wherever it's named. style.css gives the colors, by these classes.
import ../rules/gait { Gait }

pub fn gait_class(gait: Gait?) -> HtmlName { "gait-{gait?.name else "none"}" }
