// Why a request was rejected. The client gets "ERR" and the case's name, which README.md explains.
pub type Rejection = unknown | args | bad | spacing | missing | exists | empty | full
