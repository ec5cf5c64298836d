// Members' roles. Each includes the ones before it.
import server/http
import server/verbs

// A member's account stores the role's position, so don't reorder these.
pub type Role = editor | reviewer | administrator

pub const reviewer = 1
pub const administrator = 2

expect Int(Role.reviewer) == reviewer and Int(Role.administrator) == administrator

pub type Reviewer = verbs.HasRole<Text, reviewer>
pub type Administrator = http.Staff<Text>
