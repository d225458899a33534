// The classes whose registers have so many gaps that their patterns can't be trusted.

// `half_days` counts each child's open half days in the class, and `unmarked` is some of those.
pub data ClassGaps { class: Text, unmarked: Int = 0, half_days: Int = 0 }
