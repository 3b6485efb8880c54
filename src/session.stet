// Who is on a connection, as far as its lines have shown.
import ./request { Sender }

// A connection is a clerk's until it gives a name or takes a request, and may have one to lose from
// then on. Supervisors count as clerks.
pub type Role = clerk | caseworker

pub data Session { sender: Sender, role: Role = :clerk }
