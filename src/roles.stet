// Who may do what. A role includes the ones below it, and a handler's first parameter names the
// lowest that may call it.
import server/http

pub const manager = 2

pub type Manager = http.Staff<Text>
